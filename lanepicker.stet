// Spreads flows across a switch port's transmit lanes, by secretly keyed rendezvous hashing.

pub module

must not panic

import ./flows { Entry, FlowId, Table, promised_flow_size }
import ./keys

pub type Key = keys.Key
pub type WrongKeySize = keys.WrongKeySize
pub type BlankKey = keys.BlankKey

const class_count = 64

// A traffic class. It's the top six bits of IPv4's TOS byte, or of IPv6's traffic class.
pub type Dscp = Int where 0 <= it < class_count

pub data NoSuchLane { lane: Int }

pub NoSuchLane is Shown {
  fn text(self) -> Text { "the port has no lane {@lane}" }
}

// What `place` did with a flow.
pub type Outcome =
  | kept          // It's remembered on a usable lane, and stays there.
  | moved         // It was remembered on a lane that's down or forbidden, and is now on another.
  | new           // It wasn't remembered, and now is.
  | unremembered  // The room is full, or the flow is over 40 bytes.

pub data Placement { lane: Int, outcome: Outcome }

// One port's lanes, which are numbered from 0. `up` and `draining` are indexed by lane, and
// `allowed` by class. Unlike a claim, the `where` spares `pick` a bounds check for each lane. The
// port's key is in `flows`, whose index has to change whenever the key does. With the key first
// there, and `flows` first here, scoring a lane needn't work out its address.
pub type Picker { flows: Table, up: List<Bool>, draining: List<Bool>, allowed: List<List<Int>> }
  where draining.size == up.size
  claim @flows.lane_count() == @up.size
  claim @allowed.size == class_count
  claim every lanes in @allowed {
    every lane in lanes { 0 <= lane < @up.size }
  }

  // A remembered flow's time never goes back, or a live flow could be forgotten as idle.
  claim every method {
    every id: FlowId {
      if (old self).recall(id) is some(was) and @recall(id) is some(now) { was.time <= now.time }
    }
  }

// Every lane starts up, and a class may use none of them until `set_allowed` says so. `room` is how
// many flows the port can remember, and all the memory for them is allocated here.
pub fn Picker.new(key: Key, lane_count: Size, room: Size = 0) -> Picker {
  claim result.has_key(key)
  claim every lane: Int { result.has_lane(lane) == (0 <= lane < lane_count) }
  claim every lane: Int { result.is_up(lane) == result.has_lane(lane) }
  claim every lane: Int { not result.is_draining(lane) }
  claim every dscp: Dscp, lane: Int { not result.allows(dscp, lane) }
  claim result.room() == room and result.flow_count() == 0
  claim every id: FlowId { result.recall(id) is none }

  Picker {
    flows: Table.new(key, lane_count, room),
    up: List.filled(lane_count, true),
    draining: List.filled(lane_count, false),
    allowed: List.filled(class_count, List<Int>()),
  }
}

pub fn Picker.has_lane(self, lane: Int) -> Bool { 0 <= lane < @up.size }

pub fn Picker.is_up(self, lane: Int) -> Bool { @has_lane(lane) and @up[lane] }

pub fn Picker.is_draining(self, lane: Int) -> Bool { @has_lane(lane) and @draining[lane] }

pub fn Picker.allows(self, dscp: Dscp, lane: Int) -> Bool { @allowed[dscp].has(lane) }

pub fn Picker.is_usable(self, dscp: Dscp, lane: Int) -> Bool {
  @allows(dscp, lane) and @is_up(lane)
}

// Replaces the lanes that a class may use. Their order doesn't matter, and nor do repeats.
pub fn Picker.set_allowed(edit self, dscp: Dscp, lanes: [Int]) fails NoSuchLane {
  claim fails == lanes.any(lane => not (old self).has_lane(lane))
  claim if fails NoSuchLane { lane: named } {
    named == lanes.first_where(lane => not (old self).has_lane(lane))
  }

  claim if fails { identical(self, old self) }
  claim if succeeds {
    every lane: Int { @allows(dscp, lane) == lanes.has(lane) }
  }

  claim every other: Dscp, lane: Int {
    other == dscp or @allows(other, lane) == (old self).allows(other, lane)
  }

  claim identical(self, Picker { ..old self, allowed: @allowed })

  if lanes.first_where(lane => not @has_lane(lane)) is some(lane) { fail NoSuchLane { lane } }
  @allowed[dscp] = copy lanes
}

// Takes a lane out for every class. It's fine if the lane is already down.
pub fn Picker.take_down(edit self, lane: Int) fails NoSuchLane {
  claim fails == not (old self).has_lane(lane)
  claim if fails NoSuchLane { lane: named } { named == lane and identical(self, old self) }
  claim if succeeds { not @is_up(lane) }
  claim every other: Int { other == lane or @is_up(other) == (old self).is_up(other) }
  claim identical(self, Picker { ..old self, up: @up })

  if not @has_lane(lane) { fail NoSuchLane { lane } }
  @up[lane] = false
}

// Puts a lane back, for the classes that allow it. It's fine if the lane is already up.
pub fn Picker.bring_up(edit self, lane: Int) fails NoSuchLane {
  claim fails == not (old self).has_lane(lane)
  claim if fails NoSuchLane { lane: named } { named == lane and identical(self, old self) }
  claim if succeeds { @is_up(lane) }
  claim every other: Int { other == lane or @is_up(other) == (old self).is_up(other) }
  claim identical(self, Picker { ..old self, up: @up })

  if not @has_lane(lane) { fail NoSuchLane { lane } }
  @up[lane] = true
}

// Has a lane passed over whenever a class has a usable one that isn't draining. It's fine if the
// lane is already draining, or is down.
pub fn Picker.start_draining(edit self, lane: Int) fails NoSuchLane {
  claim fails == not (old self).has_lane(lane)
  claim if fails NoSuchLane { lane: named } { named == lane and identical(self, old self) }
  claim if succeeds { @is_draining(lane) }
  claim every other: Int {
    other == lane or @is_draining(other) == (old self).is_draining(other)
  }

  claim identical(self, Picker { ..old self, draining: @draining })

  if not @has_lane(lane) { fail NoSuchLane { lane } }
  @draining[lane] = true
}

// Ends a drain. It's fine if the lane isn't draining, and one that's down stays down.
pub fn Picker.stop_draining(edit self, lane: Int) fails NoSuchLane {
  claim fails == not (old self).has_lane(lane)
  claim if fails NoSuchLane { lane: named } { named == lane and identical(self, old self) }
  claim if succeeds { not @is_draining(lane) }
  claim every other: Int {
    other == lane or @is_draining(other) == (old self).is_draining(other)
  }

  claim identical(self, Picker { ..old self, draining: @draining })

  if not @has_lane(lane) { fail NoSuchLane { lane } }
  @draining[lane] = false
}

// Gives the port a new key, and keeps its settings and its remembered flows. Most flows get a
// different lane if `pick` is asked about them again. The time that it takes grows with the room.
pub fn Picker.set_key(edit self, key: Key) {
  claim @has_key(key) and @flows.has_flows_of(old @flows)
  claim identical(self, Picker { ..old self, flows: @flows })

  @flows.set_key(key)
}

// Returns the lane for a flow, or none if the class has no usable lane. `flow` is any bytes that
// are the same for all of a flow's packets, such as its addresses, protocol and ports.
pub fn Picker.pick(self, dscp: Dscp, flow: [u8]) -> Int? {
  claim if result is some(lane) { @allows(dscp, lane) and @is_up(lane) }
  claim if result is none {
    every lane: Int { not (@allows(dscp, lane) and @is_up(lane)) }
  }

  claim if result is some(lane) and @is_draining(lane) {
    every rival: Int {
      if @is_usable(dscp, rival) { @is_draining(rival) }
    }
  }

  claim if result is some(lane) {
    every rival: Int {
      if @is_usable(dscp, rival) and @is_draining(rival) == @is_draining(lane) {
        @flows.key.ranks_no_lower(@flows.key.digest(flow), lane, rival)
      }
    }
  }

  claim never allocates
  claim never frees
  claim terminates

  digest = @flows.key.digest(flow)
  @best_lane(dscp, digest, draining: false) else @best_lane(dscp, digest, draining: true)
}

// Returns the lane that ranks highest among a class's usable lanes that are draining, or among
// those that aren't.
fn Picker.best_lane(self, dscp: Dscp, digest: u64, draining: Bool) -> Int? {
  claim if result is some(lane) { @is_usable(dscp, lane) and @is_draining(lane) == draining }
  claim every rival: Int {
    if @is_usable(dscp, rival) and @is_draining(rival) == draining {
      result is some(lane) and @flows.key.ranks_no_lower(digest, lane, rival)
    }
  }

  var best: Int? = none, best_score: u64 = 0
  lanes = @allowed[dscp][..]
  for at, lane in lanes {
    invariant if best is some(leader) {
      @is_usable(dscp, leader)
        and @is_draining(leader) == draining
        and best_score == @flows.key.score(digest, leader)
    }

    invariant every rival in lanes[..at] {
      if @up[rival] and @draining[rival] == draining {
        best is some(leader) and @flows.key.ranks_no_lower(digest, leader, rival)
      }
    }

    if not @up[lane] or @draining[lane] != draining { continue }
    score = @flows.key.score(digest, lane)

    // A tie goes to the lower lane, so that the order of the list can't affect the answer.
    if best is some(leader) and (score < best_score or (score == best_score and lane > leader)) {
      continue
    }

    best = lane
    best_score = score
  }

  best
}

// Returns a flow's lane and remembers it, so that the flow stays there for as long as that lane is
// usable. Returns none, and changes nothing, if the class has no usable lane. The flow keeps its
// latest time, so the clock mustn't wrap or be set back.
pub fn Picker.place(edit self, dscp: Dscp, flow: [u8], time: Int) -> Placement? {
  spec before = old self
  spec placed = FlowId.of(u8(dscp), flow)

  claim (result is none) == (before.pick(dscp, flow) is none)
  claim if result is some(Placement { lane, outcome }) {
    match before.memory_of(dscp, flow) {
      some(was) if before.is_usable(dscp, was.lane) => outcome == :kept and lane == was.lane
      some(_) => outcome == :moved and lane == before.pick(dscp, flow)
      none if flow.size <= promised_flow_size and before.flow_count() < before.room() =>
        outcome == :new and lane == before.pick(dscp, flow)
      none => outcome == :unremembered and lane == before.pick(dscp, flow)
    }
  }

  claim if result is some(Placement { lane, outcome }) and outcome != :unremembered {
    @memory_of(dscp, flow) is some(now)
      and now.lane == lane
      and now.time
        == if before.memory_of(dscp, flow) is some(was) { max(was.time, time) } else { time }
      and @flow_count() == before.flow_count() + Int(outcome == :new)
  } else {
    identical(self, before)
  }

  claim every other: FlowId { other == placed or @recall(other) == before.recall(other) }
  claim @has_settings_of(before)
  claim never allocates
  claim never frees
  claim never panics
  claim terminates

  id = FlowId.of(u8(dscp), flow)
    else return Placement { lane: try @pick(dscp, flow), outcome: :unremembered }

  if @flows.slot_of(id) is some(slot) {
    own_lane = @flows.entry(slot).lane
    stays = @is_usable(dscp, own_lane)
    lane = if stays { own_lane } else { try @pick(dscp, flow) }
    @flows.renew(slot, lane, time)
    return Placement { lane, outcome: if stays { :kept } else { :moved } }
  }

  lane = try @pick(dscp, flow)
  was_added = @flows.add(Entry { id, lane, time })
  Placement { lane, outcome: if was_added { :new } else { :unremembered } }
}

// Remembers a flow on the lane that it had before a restart, whether or not that lane is usable.
// One that's already remembered there keeps the later of its two times. Returns false, and changes
// nothing, if it's over 40 bytes, is remembered on another lane, or is new and the room is full.
pub fn Picker.restore(edit self, dscp: Dscp, flow: [u8], lane: Int, time: Int) -> Bool
    fails NoSuchLane {
  spec before = old self
  spec restored = FlowId.of(u8(dscp), flow)
  spec known = before.memory_of(dscp, flow)

  claim fails == not before.has_lane(lane)
  claim if fails NoSuchLane { lane: named } { named == lane }
  claim if succeeds {
    match known {
      some(was) => result == (was.lane == lane)
      none => result == (flow.size <= promised_flow_size and before.flow_count() < before.room())
    }
  }

  claim if succeeds and result {
    @memory_of(dscp, flow) is some(now)
      and now.lane == lane
      and now.time == if known is some(was) { max(was.time, time) } else { time }
      and @flow_count() == before.flow_count() + Int(known is none)
  } else {
    identical(self, before)
  }

  claim every other: FlowId { other == restored or @recall(other) == before.recall(other) }
  claim @has_settings_of(before)
  claim never allocates
  claim never frees
  claim never panics
  claim terminates

  if not @has_lane(lane) { fail NoSuchLane { lane } }
  id = FlowId.of(u8(dscp), flow) else return false
  if @flows.slot_of(id) is some(slot) {
    // The flow may have been placed since the restart, and moving it again would reorder packets.
    if @flows.entry(slot).lane != lane { return false }
    @flows.renew(slot, lane, time)
    return true
  }

  @flows.add(Entry { id, lane, time })
}

// Forgets one flow, and returns whether it was remembered.
pub fn Picker.forget(edit self, dscp: Dscp, flow: [u8]) -> ignorable Bool {
  spec forgotten = FlowId.of(u8(dscp), flow)

  claim result == ((old self).memory_of(dscp, flow) is not none) and @memory_of(dscp, flow) is none
  claim every other: FlowId {
    other == forgotten or @recall(other) == (old self).recall(other)
  }

  claim @flow_count() == (old self).flow_count() - Int(result) and @has_settings_of(old self)
  claim never allocates
  claim never frees
  claim never panics
  claim terminates

  id = FlowId.of(u8(dscp), flow) else return false
  slot = @flows.slot_of(id) else return false
  @flows.remove(slot)
  true
}

// Forgets every flow whose time is earlier than this one, and returns how many there were.
pub fn Picker.forget_before(edit self, time: Int) -> ignorable Size {
  claim every id: FlowId {
    match (old self).recall(id) {
      some(was) if was.time >= time => @recall(id) == was
      else => @recall(id) is none
    }
  }

  claim result == (old self).flow_count() - @flow_count() and @has_settings_of(old self)
  claim never allocates
  claim never frees
  claim never panics
  claim terminates

  @flows.remove_where(entry => entry.time < time)
}

// Forgets every flow on a lane, whatever its class, and returns how many there were.
pub fn Picker.forget_lane(edit self, lane: Int) -> ignorable Size fails NoSuchLane {
  claim fails == not (old self).has_lane(lane)
  claim if fails NoSuchLane { lane: named } { named == lane and identical(self, old self) }
  claim if succeeds {
    every id: FlowId {
      match (old self).recall(id) {
        some(was) if was.lane != lane => @recall(id) == was
        else => @recall(id) is none
      }
    }
  }

  claim if succeeds { result == (old self).flow_count() - @flow_count() }
  claim @has_settings_of(old self)
  claim never allocates
  claim never frees
  claim never panics
  claim terminates

  if not @has_lane(lane) { fail NoSuchLane { lane } }
  @flows.remove_where(entry => entry.lane == lane)
}

// Returns how many flows are remembered in all.
pub fn Picker.flow_count(self) -> Size {
  claim result == @flows.recount()
  claim never allocates
  claim never frees
  claim never panics
  claim terminates

  @flows.count
}

// Returns how many flows are remembered on a lane, whether or not it's usable.
pub fn Picker.flow_count_on(self, lane: Int) -> Size {
  claim result == @flows.recount_on(lane)
  claim never allocates
  claim never frees
  claim never panics
  claim terminates

  if @has_lane(lane) { @flows.count_on(lane) } else { 0 }
}

internal spec fn Picker.room(self) -> Int { @flows.room() }

internal spec fn Picker.recall(self, id: FlowId) -> Entry? { @flows.recall(id) }

internal spec fn Picker.memory_of(self, dscp: Dscp, flow: [u8]) -> Entry? {
  @recall(try FlowId.of(u8(dscp), flow))
}

// Only the remembered flows may differ.
internal spec fn Picker.has_settings_of(self, other: Picker) -> Bool {
  @has_same_key(other)
    and @up == other.up
    and @draining == other.draining
    and @allowed == other.allowed
    and @room() == other.room()
}

internal spec fn Picker.has_key(self, key: Key) -> Bool { @flows.has_key(key) }

internal spec fn Picker.has_same_key(self, other: Picker) -> Bool { @has_key(other.flows.key) }
