// The lane that `pick` gives a flow. draining.tests and changing_keys.tests have more.

import ./helpers {
  all_lanes, best_effort, calls, eight_flows, numbered_flows, pick_each, voice, voice_port,
}

// The expected lanes came from a separate implementation, in Python.
test "flows get the same lanes in every release" {
  expect pick_each(voice_port(), numbered_flows(12)) == [1, 1, 5, 7, 4, 5, 3, 1, 2, 0, 2, 5]
  expect pick_each(voice_port(lanes: [6, 1, 4]), numbered_flows(12))
    == [1, 1, 4, 1, 4, 1, 4, 1, 4, 1, 4, 4]

  wide = voice_port(lane_count: 1000)
  expect wide.pick(voice, []) == 450
  expect wide.pick(voice, List.filled(1500, u8(0xff))) == 520
}

// The expected lanes came from a separate implementation, in Python.
test "5-tuples get the same lanes in every release" {
  picker = voice_port()
  expect pick_each(picker, calls(40_000, 12, :v4)) == [6, 4, 6, 3, 2, 1, 6, 2, 3, 3, 5, 6]
  expect pick_each(picker, calls(40_000, 12, :v6)) == [7, 7, 6, 2, 2, 6, 3, 2, 1, 2, 0, 6]
}

fn lanes_under_nearly_blank_key(fill: u8, at: Size, odd_byte: u8) -> List<Int> {
  var bytes = [fill; 16]
  bytes[at] = odd_byte
  pick_each(voice_port(key: bytes), eight_flows())
}

test "keys that are one byte away from blank give the lanes that they always did" {
  expect lanes_under_nearly_blank_key(0, at: 15, odd_byte: 1) == [6, 4, 1, 3, 6, 0, 1, 6]
  expect lanes_under_nearly_blank_key(0, at: 0, odd_byte: 1) == [2, 6, 1, 2, 4, 3, 5, 0]
  expect lanes_under_nearly_blank_key(0xff, at: 7, odd_byte: 0xfe) == [3, 1, 3, 5, 1, 7, 2, 3]
}

test "the order of a class's lanes makes no difference, and nor do repeats" {
  lanes: List<Int> = each([7, 7, 7, 5, 7, 6, 7], [5, 6, 7])
  expect pick_each(voice_port(lanes: lanes, room: 16), eight_flows()) == [6, 5, 6, 5, 6, 6, 6, 7]
}

test "a class whose lanes are all down gets none, though other lanes are up" {
  var picker = voice_port(lane_count: 4, lanes: [1, 2])
  picker.set_allowed(best_effort, all_lanes(4))
  picker.take_down(1)
  expect picker.pick(voice, "call") == 2
  picker.take_down(2)
  expect picker.pick(voice, "call") is none
  expect picker.pick(best_effort, "call") is some(0 | 3)
}

test "a class that was given no lanes gets none" {
  expect voice_port(lane_count: 4).pick(63, "call") is none
  expect voice_port(lane_count: 4, lanes: []).pick(voice, "call") is none
  expect voice_port(lane_count: 0, lanes: []).pick(voice, "call") is none
}

test "a lane's flows move when it goes down, and only those, and then they come back" {
  var picker = voice_port()
  lane = each(0..8)
  before = pick_each(picker, numbered_flows(200))
  expect before.has(lane)

  picker.take_down(lane)
  for i, now in pick_each(picker, numbered_flows(200)) {
    expect (now != before[i]) == (before[i] == lane)
  }

  picker.bring_up(lane)
  expect pick_each(picker, numbered_flows(200)) == before
}
