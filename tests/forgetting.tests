// Forgetting flows, and the times that say which are idle.

import ./helpers { call, calls, describe, voice, voice_port }

test "flows are forgotten by their latest time, and not by their last" {
  var picker = voice_port(room: 16)
  for (source_port, time) in [(40_000, 10), (40_001, 20), (40_002, 30), (40_001, 5)] {
    _ = picker.place(voice, call(source_port), time)
  }

  expect picker.forget_before(20) == 1
  expect picker.forget_before(21) == 1
  answers = calls(40_000, 3).map(flow => describe(picker.place(voice, flow, 40)))
  expect answers.join(", ") == "new 6, new 4, kept 6"
}

test "a clock that wraps looks like a late packet, so the flow keeps its larger time" {
  var picker = voice_port(room: 16)
  for time in [4_294_967_295, 5] { _ = picker.place(voice, call(40_000), time) }
  expect picker.forget_before(1_000_000) == 0
  expect picker.forget_before(4_294_967_296) == 1
}

test "a time may be any number, and doesn't advance while the class has no lane" {
  var picker = voice_port(room: 16)
  _ = picker.place(voice, "first", Int.min_value())
  _ = picker.place(voice, "last", Int.max_value())
  picker.set_allowed(voice, [])
  expect picker.place(voice, "first", Int.max_value()) is none

  expect picker.forget_before(Int.min_value()) == 0
  expect picker.forget_before(Int.max_value()) == 1
  expect picker.forget(voice, "last")
}

test "forgetting a flow that's too long doesn't forget the one that it starts with" {
  var picker = voice_port(room: 16)
  _ = picker.place(voice, [7; 40], 0)
  expect not picker.forget(voice, [7; 41]) and picker.flow_count() == 1
}
