// Giving a port a new key. keys.tests, beside keys.stet, has the bytes that a key is refused for.

import lanepicker { Key, Picker, Placement }
import ./helpers {
  all_lanes, all_with, best_effort, call, calls, eight_flows, key_a, key_b, lane_counts, pick_each,
  place_each, voice, voice_port,
}

test "a new key moves flows, and leaves a downed lane down and each class's lanes as they were" {
  var picker = voice_port(lanes: [5, 6, 7])
  picker.take_down(6)
  expect pick_each(picker, eight_flows()) == [7, 5, 5, 5, 7, 5, 5, 7]

  picker.set_key(Key.new(key_b))
  expect not picker.is_up(6)
  expect eight_flows().all(flow => picker.pick(best_effort, flow) is none)
  expect pick_each(picker, eight_flows()) == [7, 7, 5, 5, 7, 5, 7, 5]

  picker.bring_up(6)
  expect pick_each(picker, eight_flows()) == [7, 7, 6, 5, 6, 5, 6, 5]
}

test "a port's answers follow its own latest key, and not another port's" {
  key = Key.new(key_a)
  var first = Picker.new(key, 8), second = Picker.new(key, 8)
  first.set_allowed(voice, all_lanes(8))
  second.set_allowed(voice, all_lanes(8))
  original: List<Int> = [6, 4, 6, 3, 2, 1, 6, 2]
  expect pick_each(first, eight_flows()) == original
    and pick_each(second, eight_flows()) == original

  first.set_key(key)
  expect pick_each(first, eight_flows()) == original

  first.set_key(Key.new(key_b))
  expect pick_each(first, eight_flows()) == [2, 4, 6, 5, 2, 1, 1, 3]
  expect pick_each(second, eight_flows()) == original

  first.set_key(key)
  expect pick_each(first, eight_flows()) == original
}

test "a new key scatters the flows that were collected for one lane" {
  var picker = voice_port()
  flows = calls(0, 65_536)
  aimed = flows.filter(flow => picker.pick(voice, flow) == 3)
  expect aimed.size == 8293

  picker.set_key(Key.new(key_b))
  placed = pick_each(picker, aimed)
  counts = all_lanes(8).map(lane => placed.count(each => each == lane))
  expect counts == [1004, 1012, 1063, 1050, 1061, 1072, 1006, 1025]
}

test "a port with no lanes takes a new key, and still has no lane" {
  var picker = voice_port(lane_count: 0, lanes: [])
  picker.set_key(Key.new(key_b))
  expect not picker.has_lane(0)
  expect eight_flows().all(flow => picker.pick(voice, flow) is none)
}

test "a new key moves no remembered flow until its lane's flows are forgotten" {
  var picker = voice_port(room: 16)
  _ = place_each(edit picker, eight_flows())
  picker.set_key(Key.new(key_b))
  expect place_each(edit picker, eight_flows()) == all_with(:kept, [6, 4, 6, 3, 2, 1, 6, 2])

  expect picker.forget_lane(6) == 3
  expect place_each(edit picker, eight_flows())
    == "new 2, kept 4, new 6, kept 3, kept 2, kept 1, new 1, kept 2"
}

fn Picker.placements(edit self, flows: [List<u8>]) -> List<Placement> {
  flows.map(flow => @place(voice, flow, 0) else panic("voice has a usable lane"))
}

test "a new key, and then forgetting a lane's flows, moves honest flows too" {
  var picker = voice_port(room: 8000)
  before = picker.placements(calls(0, 8000))
  picker.set_key(Key.new(key_b))
  expect picker.forget_lane(6) == 965

  after = picker.placements(calls(0, 8000))
  expect after.count(placement => placement.outcome == :kept) == 7035
  expect after.count(placement => placement.outcome == :new) == 965
  expect List.filled_by(8000, i => i).count(i => after[i].lane != before[i].lane) == 832
  expect lane_counts(picker) == [1139, 1150, 1113, 1099, 1076, 1185, 133, 1105]
}

test "a new key keeps the flows that outlasted a sweep, and the room that it freed" {
  var picker = voice_port(room: 1000)
  before = List.filled_by(1000, i => {
    picker.place(voice, call(i), time: i % 2) else panic("voice has a usable lane")
  })

  expect picker.forget_before(1) == 500
  picker.set_key(Key.new(key_b))
  for i, placement in picker.placements(calls(0, 1000)) {
    if i % 2 == 1 {
      expect placement == Placement { lane: before[i].lane, outcome: :kept }
    } else {
      expect placement.outcome == :new
    }
  }

  expect place_each(edit picker, [call(1000)]) == "unremembered 7"
  expect lane_counts(picker) == [129, 119, 136, 132, 110, 133, 132, 109]
}
