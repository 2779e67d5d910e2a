import random

fn first_key() -> Key { Key.new("only for testing") }

fn second_key() -> Key { Key.new("also for testing") }

fn id_of(dscp: u8, flow: [u8]) -> FlowId { FlowId.of(dscp, flow) else panic("the flow is short") }

fn numbered(number: Size) -> FlowId { id_of(0, u64(number).be_bytes()) }

fn full_table(key: Key, ids: [FlowId]) -> Table {
  var table = Table.new(key, lane_count: 1, room: ids.size)
  for id in ids { expect table.add(Entry { id, lane: 0, time: 0 }) }
  table
}

test "flows differ by their class, their size or any one byte" {
  var ids = List.filled_by(41, size => id_of(0, List.filled(size, u8(0))))
  ids.push(id_of(1, []))
  for at in 0..40 { ids.push(id_of(0, List.filled_by(40, i => u8(i == at)))) }
  expect Set.of(ids).size == 82
  expect FlowId.of(0, [0; 41]) is none
}

test "a full table refuses another flow, and still finds its own under a new key" {
  ids = List.filled_by(each(0, 1, 7, 64), i => numbered(i))
  var table = full_table(first_key(), ids)
  expect not table.add(Entry { id: numbered(99), lane: 0, time: 0 })

  table.set_key(second_key())
  expect table.count == ids.size and table.count_on(0) == ids.size
  expect table.slot_of(numbered(99)) is none
  for id in ids {
    expect table.slot_of(id) is some(slot) and table.entry(slot).id == id
  }
}

// Returns how many slots a search for this flow tries if it finds nothing. No search or insertion
// walks further than that, and a removal stays in one of the same two trees.
fn Table.steps(self, id: FlowId) -> Int {
  var steps = 0
  _ = @trees.find(id.hashes(@key), _ => {
    steps += 1
    false
  })

  steps
}

fn Table.mean_steps(self, ids: [FlowId]) -> F64 { F64(ids.sum(id => @steps(id))) / F64(ids.size) }

// A perfect hash would give 2.3 for a full table's own flows, and 1.7 for others. The keys are
// fixed, so this can't fail by chance from one run to the next.
fn Table.expect_short_walks(self, own: [FlowId]) {
  expect @count == @room()
  expect @mean_steps(own) < 2.55
  expect @mean_steps(List.filled_by(2000, i => id_of(0, "stranger {i}"))) < 1.95
}

test "a full table's walks stay short as its room grows" {
  ids = List.filled_by(each(256, 1000, 16_384), i => numbered(i))
  full_table(first_key(), ids).expect_short_walks(ids)
}

test "the same bytes in every class don't lengthen each other's walks" {
  ids = List.filled_by(4096, i => id_of(u8(i % 64), u64(i / 64).be_bytes()))
  full_table(first_key(), ids).expect_short_walks(ids)
}

test "a new key scatters the flows that were crafted to share a few trees under the old one" {
  key = first_key()
  candidates = List.filled_by(100_000, i => numbered(i))
  crafted = copy candidates.filter(id => id.hashes(key).all(hash => hash >> 60 == 0))[..256]
  var table = full_table(key, crafted)
  expect table.mean_steps(crafted) > 6.0

  table.set_key(second_key())
  table.expect_short_walks(crafted)
}

test "walks stay short after every flow has been replaced many times" {
  var ids = List.filled_by(1000, i => numbered(i))
  var table = full_table(first_key(), ids)
  for turn in 0..50_000 {
    at = turn * 37 % 1000
    table.remove(table.slot_of(ids[at]) else panic("the flow is remembered"))
    ids[at] = numbered(1000 + turn)
    expect table.add(Entry { id: ids[at], lane: 0, time: 0 })
  }

  table.expect_short_walks(ids)
}

// A step takes well under a fifth of what the rest of a call does, so with no more than this many,
// a call takes less than four times as long as an ordinary one.
const most_steps = 16

// Plays a sender that has no key, but sees exactly how many steps each flow takes. In each round it
// tries `tries` new flows for each slot, and swaps the slowest for its oldest or its fastest.
fn expect_no_slow_flow(
  key: Key,
  room: Size,
  class_count: Size,
  tries: Size,
  swaps_per_round: Size,
  drops_fastest: Bool,
) {
  var held = List.filled_by(room, i => numbered(i))
  var table = full_table(key, held)
  var untried = room * class_count
  for _ in 0..(2 * room).ceil_div(swaps_per_round) {
    var tried = List.filled_by(tries * room, i => {
      id = id_of(u8((untried + i) % class_count), u64((untried + i) / class_count).be_bytes())
      (table.steps(id), id)
    })

    untried += tried.size
    tried.sort_by_int(((steps, _)) => -steps)
    expect tried[0].0 <= most_steps

    if drops_fastest { held.sort_by_int(id => table.steps(id)) }
    for (_, id) in tried.first_items(swaps_per_round) {
      table.remove(table.slot_of(held.remove(0)) else panic("the flow is remembered"))
      expect table.add(Entry { id, lane: 0, time: 0 })
      held.push(id)
    }
  }

  for id in held {
    expect table.slot_of(id) is not none and table.steps(id) <= most_steps
  }
}

type SmallRoom = Int where 1 <= it <= 40
type ClassCount = Int where 1 <= it <= 64
type Few = Int where 1 <= it <= 4

test "a sender with exact timings makes no flow slow, however it chooses" (
  seed: u64,
  room: SmallRoom,
  class_count: ClassCount,
  tries: Few,
  swaps_per_round: Few,
  drops_fastest: Bool,
) {
  var rng = random.new(seed)
  key = Key.new(rng.bytes(16))
  expect_no_slow_flow(key, room, class_count, tries, swaps_per_round, drops_fastest)
}

test "a sender with exact timings does no better in a larger room" {
  room = each(64, 250, 1024)
  expect_no_slow_flow(first_key(), room, class_count: 1, tries: 8, room / 8, drops_fastest: true)
}
