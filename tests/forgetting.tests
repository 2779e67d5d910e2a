// Forgetting flows, and the times that say which are idle.

import ./helpers { all_lanes, call, calls, describe, place_each, voice, voice_port }

test "flows are forgotten by their latest time, and not by their last" {
  var picker = voice_port(room: 16)
  for (source_port, time) in [(40_000, 10), (40_001, 20), (40_002, 30), (40_001, 5)] {
    _ = picker.place(voice, call(source_port), time)
  }

  expect picker.forget_before(20) == 1
  expect picker.forget_before(21) == 1
  answers = calls(40_000, 3).map(flow => describe(picker.place(voice, flow, 40)))
  expect answers.join(", ") == "new 6, new 4, kept 6"
}

test "a clock that wraps looks like a late packet, so the flow keeps its larger time" {
  var picker = voice_port(room: 16)
  for time in [4_294_967_295, 5] { _ = picker.place(voice, call(40_000), time) }
  expect picker.forget_before(1_000_000) == 0
  expect picker.forget_before(4_294_967_296) == 1
}

test "a time may be any number, and doesn't advance while the class has no lane" {
  var picker = voice_port(room: 16)
  _ = picker.place(voice, "first", Int.min_value())
  _ = picker.place(voice, "last", Int.max_value())
  picker.set_allowed(voice, [])
  expect picker.place(voice, "first", Int.max_value()) is none

  expect picker.forget_before(Int.min_value()) == 0
  expect picker.forget_before(Int.max_value()) == 1
  expect picker.forget(voice, "last")
}

test "forgetting a flow that's too long doesn't forget the one that it starts with" {
  var picker = voice_port(room: 16)
  _ = picker.place(voice, [7; 40], 0)
  expect not picker.forget(voice, [7; 41]) and picker.flow_count() == 1
}

test "flows of every class are forgotten by their time, and with a lane that stays down" {
  var picker = voice_port(room: 64)
  for dscp in 0..64 { picker.set_allowed(dscp, all_lanes(8)) }
  for dscp in 0..64 {
    expect describe(picker.place(dscp, call(40_000), time: dscp)) == "new 6"
  }

  expect picker.flow_count_on(6) == 64
  expect place_each(edit picker, [call(40_001)]) == "unremembered 4"

  expect picker.forget_before(32) == 32
  picker.take_down(6)
  expect picker.forget_lane(6) == 32
  expect picker.flow_count() == 0 and not picker.is_up(6)
}
