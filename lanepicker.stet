// Spreads flows across a switch port's transmit lanes, by secretly keyed rendezvous hashing.

pub module

must not panic

import ./keys

pub type Key = keys.Key
pub type WrongKeySize = keys.WrongKeySize
pub type BlankKey = keys.BlankKey

const class_count = 64

// A traffic class. It's the top six bits of IPv4's TOS byte, or of IPv6's traffic class.
pub type Dscp = Int where 0 <= it < class_count

pub data NoSuchLane { lane: Int }

pub NoSuchLane is Shown {
  fn text(self) -> Text { "the port has no lane {@lane}" }
}

// One port's lanes, which are numbered from 0. `up` and `draining` are indexed by lane, and
// `allowed` by class.
pub type Picker { key: Key, up: List<Bool>, draining: List<Bool>, allowed: List<List<Int>> }
  claim @draining.size == @up.size
  claim @allowed.size == class_count
  claim every lanes in @allowed {
    every lane in lanes { 0 <= lane < @up.size }
  }

// Every lane starts up, and a class may use none of them until `set_allowed` says so.
pub fn Picker.new(key: Key, lane_count: Size) -> Picker {
  claim identical(result.key, key)
  claim every lane: Int { result.has_lane(lane) == (0 <= lane < lane_count) }
  claim every lane: Int { result.is_up(lane) == result.has_lane(lane) }
  claim every lane: Int { not result.is_draining(lane) }
  claim every dscp: Dscp, lane: Int { not result.allows(dscp, lane) }

  Picker {
    key,
    up: List.filled(lane_count, true),
    draining: List.filled(lane_count, false),
    allowed: List.filled(class_count, List<Int>()),
  }
}

pub fn Picker.has_lane(self, lane: Int) -> Bool { 0 <= lane < @up.size }

pub fn Picker.is_up(self, lane: Int) -> Bool { @has_lane(lane) and @up[lane] }

pub fn Picker.is_draining(self, lane: Int) -> Bool { @has_lane(lane) and @draining[lane] }

pub fn Picker.allows(self, dscp: Dscp, lane: Int) -> Bool { @allowed[dscp].has(lane) }

pub fn Picker.is_usable(self, dscp: Dscp, lane: Int) -> Bool {
  @allows(dscp, lane) and @is_up(lane)
}

// Replaces the lanes that a class may use. Their order doesn't matter, and nor do repeats.
pub fn Picker.set_allowed(edit self, dscp: Dscp, lanes: [Int]) fails NoSuchLane {
  claim fails == lanes.any(lane => not (old self).has_lane(lane))
  claim if fails NoSuchLane { lane: named } {
    named == lanes.first_where(lane => not (old self).has_lane(lane))
  }

  claim if fails { identical(self, old self) }
  claim if succeeds {
    every lane: Int { @allows(dscp, lane) == lanes.has(lane) }
  }

  claim every other: Dscp, lane: Int {
    other == dscp or @allows(other, lane) == (old self).allows(other, lane)
  }

  claim identical(self, Picker { ..old self, allowed: @allowed })

  if lanes.first_where(lane => not @has_lane(lane)) is some(lane) { fail NoSuchLane { lane } }
  @allowed[dscp] = copy lanes
}

// Takes a lane out for every class. It's fine if the lane is already down.
pub fn Picker.take_down(edit self, lane: Int) fails NoSuchLane {
  claim fails == not (old self).has_lane(lane)
  claim if fails NoSuchLane { lane: named } { named == lane }
  claim every each: Int { @is_up(each) == ((old self).is_up(each) and each != lane) }
  claim identical(self, Picker { ..old self, up: @up }) and @up.size == old @up.size

  if not @has_lane(lane) { fail NoSuchLane { lane } }
  @up[lane] = false
}

// Puts a lane back, for the classes that allow it. It's fine if the lane is already up.
pub fn Picker.bring_up(edit self, lane: Int) fails NoSuchLane {
  claim fails == not (old self).has_lane(lane)
  claim if fails NoSuchLane { lane: named } { named == lane }
  claim every each: Int {
    @is_up(each) == ((old self).is_up(each) or (succeeds and each == lane))
  }

  claim identical(self, Picker { ..old self, up: @up }) and @up.size == old @up.size

  if not @has_lane(lane) { fail NoSuchLane { lane } }
  @up[lane] = true
}

// Has a lane passed over whenever a class has a usable one that isn't draining. It's fine if the
// lane is already draining, or is down.
pub fn Picker.start_draining(edit self, lane: Int) fails NoSuchLane {
  claim fails == not (old self).has_lane(lane)
  claim if fails NoSuchLane { lane: named } { named == lane }
  claim every each: Int {
    @is_draining(each) == ((old self).is_draining(each) or (succeeds and each == lane))
  }

  claim identical(self, Picker { ..old self, draining: @draining })

  if not @has_lane(lane) { fail NoSuchLane { lane } }
  @draining[lane] = true
}

// Ends a drain. It's fine if the lane isn't draining, and one that's down stays down.
pub fn Picker.stop_draining(edit self, lane: Int) fails NoSuchLane {
  claim fails == not (old self).has_lane(lane)
  claim if fails NoSuchLane { lane: named } { named == lane }
  claim every each: Int {
    @is_draining(each) == ((old self).is_draining(each) and each != lane)
  }

  claim identical(self, Picker { ..old self, draining: @draining })

  if not @has_lane(lane) { fail NoSuchLane { lane } }
  @draining[lane] = false
}

// Gives the port a new key, and keeps its settings. Most flows get a different lane if they're
// asked about again.
pub fn Picker.set_key(edit self, key: Key) {
  claim identical(self, Picker { ..old self, key })

  @key = key
}

// Returns the lane for a flow, or none if the class has no usable lane. `flow` is any bytes that
// are the same for all of a flow's packets, such as its addresses, protocol and ports.
pub fn Picker.pick(self, dscp: Dscp, flow: [u8]) -> Int? {
  claim if result is some(lane) { @allows(dscp, lane) and @is_up(lane) }
  claim if result is none {
    every lane: Int { not (@allows(dscp, lane) and @is_up(lane)) }
  }

  claim if result is some(lane) and @is_draining(lane) {
    every rival: Int {
      if @is_usable(dscp, rival) { @is_draining(rival) }
    }
  }

  claim if result is some(lane) {
    every rival: Int {
      if @is_usable(dscp, rival) and @is_draining(rival) == @is_draining(lane) {
        @key.ranks_no_lower(@key.digest(flow), lane, rival)
      }
    }
  }

  claim never allocates
  claim never frees
  claim terminates

  digest = @key.digest(flow)
  @best_lane(dscp, digest, draining: false) else @best_lane(dscp, digest, draining: true)
}

// Returns the lane that ranks highest among a class's usable lanes that are draining, or among
// those that aren't.
fn Picker.best_lane(self, dscp: Dscp, digest: u64, draining: Bool) -> Int? {
  claim if result is some(lane) { @is_usable(dscp, lane) and @is_draining(lane) == draining }
  claim every rival: Int {
    if @is_usable(dscp, rival) and @is_draining(rival) == draining {
      result is some(lane) and @key.ranks_no_lower(digest, lane, rival)
    }
  }

  var best: Int? = none, best_score: u64 = 0
  lanes = @allowed[dscp][..]
  for at, lane in lanes {
    invariant if best is some(leader) {
      @is_usable(dscp, leader)
        and @is_draining(leader) == draining
        and best_score == @key.score(digest, leader)
    }

    invariant every rival in lanes[..at] {
      if @up[rival] and @draining[rival] == draining {
        best is some(leader) and @key.ranks_no_lower(digest, leader, rival)
      }
    }

    if not @up[lane] or @draining[lane] != draining { continue }
    score = @key.score(digest, lane)

    // A tie goes to the lower lane, so that the order of the list can't affect the answer.
    if best is some(leader) and (score < best_score or (score == best_score and lane > leader)) {
      continue
    }

    best = lane
    best_score = score
  }

  best
}

internal spec fn Picker.has_key(self, key: Key) -> Bool { identical(@key, key) }

internal spec fn Picker.has_same_key(self, other: Picker) -> Bool { identical(@key, other.key) }
