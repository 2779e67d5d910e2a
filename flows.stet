// The flows that a port remembers, in a hash table whose memory is all allocated when it's made.

import splitmix
import ./keys { Key }
import ./trees { Trees }

const max_flow_size = 40

// The limit that README.md promises. Claims use this one and code uses the one above, on purpose,
// so that a change to the code's limit fails their proofs.
internal const promised_flow_size = 40

// A flow's class and bytes. The size tells the zeros that end a flow from those that pad it.
internal type FlowId { dscp: u8, size: u8, padded: [u8; max_flow_size] } where size <= max_flow_size

// Returns none for a flow that's too long to be remembered.
internal fn FlowId.of(dscp: u8, flow: [u8]) -> FlowId? {
  claim (result is none) == (flow.size > promised_flow_size)
  claim if result is some(id) { id.dscp == dscp and id.padded[..id.size] == flow }

  if flow.size > max_flow_size { return none }
  var padded = [u8(0); max_flow_size]
  padded[..flow.size].copy_from(flow)
  FlowId { dscp, size: u8(flow.size), padded }
}

// There are two hashes so that the trees can put the flow where the walk is shorter, and an
// attacker has to make both walks long. They're keyed, or it could work out which flows do that.
//
// Mixing the first is enough for the second, and is much cheaper than another SipHash. An attacker
// can't see or choose the first, and can only sift flows for a few of its digits. The mix makes the
// second's digits depend on all 64 bits, so that sifting doesn't help with them.
fn FlowId.hashes(self, key: Key) -> [u64; 2] {
  hash = key.index_hash(@dscp, @padded[..@size])
  [hash, splitmix.mix(hash)]
}

internal data Entry { id: FlowId, lane: Size, time: Int }

// `count` is how many flows there are, and `counts` has how many are on each lane.
// `vacant[count..]` is a stack of the empty slots.
internal type Table {
  internal readonly key: Key,
  slots: List<Entry?>,
  trees: Trees,
  vacant: List<Size>,
  internal readonly count: Size,
  counts: List<Size>,
}
  // No flow is remembered twice.
  claim every later in 0..@slots.size {
    every slot in 0..later {
      if @slots[slot] is some(a) and @slots[later] is some(b) { a.id != b.id }
    }
  }

  // The counts are exact.
  claim @count == @slots.count(held => held is not none)
  claim every lane, count in @counts { count == @slots.count(held => is_on(held, lane)) }
  claim every held in @slots {
    if held is some(entry) { entry.lane < @counts.size }
  }

  // Each flow is where a search for it looks.
  claim @trees.slot_count() == @slots.size
  claim every slot, held in @slots {
    match held {
      some(entry) => @trees.is_under(slot, entry.id.hashes(@key))
      none => not @trees.is_linked(slot)
    }
  }

  // The stack has only empty slots, and none twice.
  claim @vacant.size == @slots.size
  claim every at in @count..@vacant.size {
    @vacant[at] < @slots.size and @slots[@vacant[at]] is none
  }
  claim every later in @count..@vacant.size {
    every at in @count..later { @vacant[at] != @vacant[later] }
  }

spec fn is_on(held: Entry?, lane: Int) -> Bool { held is some(entry) and entry.lane == lane }

// Returns what's remembered of a flow. It looks in every slot, and knows nothing of hashes or
// trees.
internal spec fn Table.recall(self, id: FlowId) -> Entry? {
  try @slots.first_where(held => held is some(entry) and entry.id == id)
}

// These count the flows one by one, and know nothing of the running totals.
internal spec fn Table.recount(self) -> Int { @slots.count(held => held is not none) }

internal spec fn Table.recount_on(self, lane: Int) -> Int {
  @slots.count(held => is_on(held, lane))
}

internal spec fn Table.has_key(self, key: Key) -> Bool { identical(@key, key) }

internal spec fn Table.has_shape_of(self, other: Table) -> Bool {
  @has_key(other.key) and @room() == other.room() and @lane_count() == other.lane_count()
}

internal spec fn Table.has_flows_of(self, other: Table) -> Bool {
  @slots == other.slots and @count == other.count and @counts == other.counts
}

// There's a bucket for each slot, so a full table's trees hold one flow on average.
internal fn Table.new(key: Key, lane_count: Size, room: Size) -> Table {
  claim result.has_key(key) and result.lane_count() == lane_count and result.room() == room
  claim result.count == 0 and every id: FlowId { result.recall(id) is none }

  Table {
    key,
    slots: List<Entry?>.filled(room, none),
    trees: Trees.new(bucket_count: max(room, 1), slot_count: room),
    vacant: List.filled_by(room, slot => Size(slot)),
    count: 0,
    counts: List.filled(lane_count, Size(0)),
  }
}

internal fn Table.room(self) -> Size { @slots.size }

internal fn Table.lane_count(self) -> Size { @counts.size }

internal fn Table.count_on(self, lane: Size) -> Size {
  require lane < @lane_count()

  @counts[lane]
}

internal fn Table.is_filled(self, slot: Size) -> Bool {
  slot < @room() and @slots[slot] is not none
}

internal fn Table.entry(self, slot: Size) -> read Entry {
  require @is_filled(slot)

  @slots[slot] else never
}

internal fn Table.slot_of(self, id: FlowId) -> Size? {
  claim match result {
    some(slot) => @is_filled(slot) and @entry(slot).id == id and @recall(id) == @entry(slot)
    none => @recall(id) is none
  }

  // The hash is in memory that the search reads anyway, so comparing it first spares a cache miss.
  hashes = id.hashes(@key)
  @trees.find(hashes, slot => {
    @trees.has_hash_among(slot, hashes) and @is_filled(slot) and @entry(slot).id == id
  })
}

// Remembers a flow, unless the table is full. Returns whether it did.
internal fn Table.add(edit self, entry: Entry) -> Bool {
  require entry.lane < @lane_count()
  proved require @recall(entry.id) is none

  claim result == (old @count < @room()) and @count == old @count + Int(result)
  claim if result { @recall(entry.id) == entry } else { identical(self, old self) }
  claim every other: FlowId {
    other == entry.id or @recall(other) == (old self).recall(other)
  }

  claim @has_shape_of(old self)

  if @count == @room() { return false }
  slot = @vacant[@count]
  @trees.link(slot, entry.id.hashes(@key))
  @slots[slot] = entry
  @count += 1
  @counts[entry.lane] += 1
  true
}

// Records that the flow in a slot was placed or restored again, on its own lane or another.
internal fn Table.renew(edit self, slot: Size, lane: Size, time: Int) {
  require @is_filled(slot) and lane < @lane_count()
  spec was = (old self).entry(slot)

  claim @recall(was.id) == Entry { id: was.id, lane, time: max(was.time, time) }
  claim every other: FlowId {
    other == was.id or @recall(other) == (old self).recall(other)
  }

  claim @count == old @count and @has_shape_of(old self)

  edit entry = @slots[slot] else never
  @counts[entry.lane] -= 1
  @counts[lane] += 1
  entry.lane = lane
  entry.time = max(entry.time, time)
}

internal fn Table.remove(edit self, slot: Size) {
  require @is_filled(slot)
  spec was = (old self).entry(slot)

  claim @slots == (old @slots).with_item_at(slot, none)
  claim @recall(was.id) is none
  claim every other: FlowId {
    other == was.id or @recall(other) == (old self).recall(other)
  }

  claim @count == old @count - 1 and @has_shape_of(old self)

  entry = @slots[slot].take() else never
  @trees.unlink(slot)
  @count -= 1
  @counts[entry.lane] -= 1
  @vacant[@count] = slot
}

// Removes every flow that passes the test, and returns how many did. It looks in every slot.
internal fn Table.remove_where(edit self, passes: pure fn(Entry) -> Bool) -> Size {
  claim every id: FlowId {
    @recall(id)
      == if (old self).recall(id) is some(entry) and not passes(entry) { some(entry) } else { none }
  }

  claim result == old @count - @count and @has_shape_of(old self)

  count_before = @count
  for slot in 0..@room() {
    invariant @count <= count_before and @has_shape_of(old self)
    invariant every at, held in old @slots {
      @slots[at] == if at < slot and held is some(entry) and passes(entry) { none } else { held }
    }

    if @is_filled(slot) and passes(@entry(slot)) { @remove(slot) }
  }

  count_before - @count
}

// Indexes the same flows under a new key, so that knowing the old one is no help to an attacker.
internal fn Table.set_key(edit self, key: Key) {
  claim @has_key(key) and @has_flows_of(old self)

  @trees.clear()
  for slot, held in @slots {
    invariant @trees.slot_count() == @slots.size
    invariant every at, each in @slots {
      if at < slot and each is some(entry) {
        @trees.is_under(at, entry.id.hashes(key))
      } else {
        not @trees.is_linked(at)
      }
    }

    entry = held else continue
    @trees.link(slot, entry.id.hashes(key))
  }

  @key = key
}
