import ./tests/helpers {
  all_lanes, all_with, best_effort, call, calls, describe, eight_flows, key_a, key_b, pick_each,
  place_each, voice, voice_port,
}

test "a draining lane is passed over until one stop, however often it was started" {
  var picker = voice_port()
  picker.start_draining(6)
  picker.start_draining(6)
  expect picker.is_draining(6) and picker.is_usable(voice, 6)
  expect pick_each(picker, eight_flows()) == [0, 4, 4, 3, 2, 1, 3, 2]

  picker.stop_draining(6)
  picker.stop_draining(5)
  expect not picker.is_draining(6) and not picker.is_draining(5)
  expect pick_each(picker, eight_flows()) == [6, 4, 6, 3, 2, 1, 6, 2]
}

test "a class whose usable lanes are all draining chooses as if none were" {
  var picker = voice_port(lanes: [5, 6, 7])
  picker.start_draining(5)
  picker.start_draining(6)
  expect pick_each(picker, eight_flows()) == [7, 7, 7, 7, 7, 7, 7, 7]
  picker.take_down(7)
  expect pick_each(picker, eight_flows()) == [6, 5, 6, 5, 6, 6, 6, 5]
}

test "a drain outlasts a flap and a new key, and doesn't bring a lane up" {
  var picker = voice_port()
  picker.start_draining(6)
  picker.take_down(6)
  picker.bring_up(6)
  picker.set_key(Key.new(key_b))
  expect picker.is_draining(6) and picker.is_up(6)

  picker.take_down(7)
  picker.start_draining(7)
  picker.stop_draining(7)
  expect not picker.is_up(7)
}

test "a placed flow moves once when its lane goes down, and doesn't move back" {
  var picker = voice_port(room: 16)
  expect place_each(edit picker, eight_flows()) == all_with(:new, [6, 4, 6, 3, 2, 1, 6, 2])
  picker.take_down(6)
  picker.bring_up(6)
  expect place_each(edit picker, eight_flows()) == all_with(:kept, [6, 4, 6, 3, 2, 1, 6, 2])

  picker.take_down(6)
  expect picker.flow_count_on(6) == 3
  expect place_each(edit picker, eight_flows())
    == "moved 0, kept 4, moved 4, kept 3, kept 2, kept 1, moved 3, kept 2"

  picker.bring_up(6)
  expect place_each(edit picker, eight_flows()) == all_with(:kept, [0, 4, 4, 3, 2, 1, 3, 2])
  expect pick_each(picker, eight_flows()) == [6, 4, 6, 3, 2, 1, 6, 2]
  expect picker.flow_count_on(6) == 0 and picker.flow_count_on(4) == 2
}

test "a flow leaves a forbidden lane, and is still remembered while its class has none" {
  var picker = voice_port(lanes: [5, 6, 7], room: 16)
  picker.start_draining(5)
  picker.start_draining(6)
  expect pick_each(picker, eight_flows()) == [7, 7, 7, 7, 7, 7, 7, 7]
  picker.take_down(7)
  expect place_each(edit picker, eight_flows()) == all_with(:new, [6, 5, 6, 5, 6, 6, 6, 5])

  picker.start_draining(7)
  picker.stop_draining(7)
  expect not picker.is_up(7)
  picker.bring_up(7)
  expect place_each(edit picker, eight_flows()) == all_with(:kept, [6, 5, 6, 5, 6, 6, 6, 5])

  picker.set_allowed(voice, [6, 7])
  expect place_each(edit picker, eight_flows())
    == "kept 6, moved 7, kept 6, moved 7, kept 6, kept 6, kept 6, moved 7"

  picker.set_allowed(voice, [])
  for flow in eight_flows() { expect picker.place(voice, flow, 0) is none }
  expect picker.flow_count() == 8

  picker.set_allowed(voice, [5, 6, 7])
  expect place_each(edit picker, eight_flows()) == all_with(:kept, [6, 7, 6, 7, 6, 6, 6, 7])
}

test "a port that's made without room remembers nothing" {
  var picker = Picker.new(Key.new(key_a), lane_count: 8)
  picker.set_allowed(voice, all_lanes(8))
  expect place_each(edit picker, List.filled(3, call(40_000))) == all_with(:unremembered, [6, 6, 6])
  expect picker.flow_count() == 0
}

test "flows are told apart by class and size, and are remembered up to 40 bytes" {
  var picker = voice_port(room: 16)
  picker.set_allowed(best_effort, [0, 1])
  expect describe(picker.place(voice, call(40_000), 0)) == "new 6"
  expect describe(picker.place(best_effort, call(40_000), 0)) == "new 0"
  expect describe(picker.place(voice, call(40_000), 0)) == "kept 6"

  zeros = [0, 1, 40, 41].map(size => List.filled(size, u8(0)))
  expect place_each(edit picker, zeros) == "new 3, new 1, new 6, unremembered 5"
  expect place_each(edit picker, zeros) == "kept 3, kept 1, kept 6, unremembered 5"
  expect picker.flow_count() == 5
}

fn Picker.tally(edit self, flows: [List<u8>]) -> Map<Outcome, Int> {
  var tally = Map<Outcome, Int>()
  for flow in flows {
    placement = @place(voice, flow, 0) else panic("voice has a usable lane")
    tally.increment(placement.outcome)
  }

  tally
}

test "a full port's flows move at most once when a lane goes out and comes back" {
  var picker = voice_port(room: 65_536)
  flows = calls(0, 65_536)
  expect picker.tally(flows) == Map.of_pairs([(Outcome.new, 65_536)])
  expect picker.flow_count_on(3) == 8293

  picker.take_down(3)
  expect picker.tally(flows) == Map.of_pairs([(Outcome.moved, 8293), (Outcome.kept, 57_243)])

  picker.bring_up(3)
  expect picker.tally(flows) == Map.of_pairs([(Outcome.kept, 65_536)])
  counts = all_lanes(8).map(lane => Int(picker.flow_count_on(lane)))
  expect counts == [9438, 9392, 9254, 0, 9241, 9506, 9320, 9385]
}

test "a draining lane keeps its flows, gets no new ones, and empties as they're forgotten" {
  var picker = voice_port(room: 16)
  _ = place_each(edit picker, eight_flows())
  picker.start_draining(6)
  expect place_each(edit picker, eight_flows()) == all_with(:kept, [6, 4, 6, 3, 2, 1, 6, 2])
  expect pick_each(picker, eight_flows()) == [0, 4, 4, 3, 2, 1, 3, 2]
  expect place_each(edit picker, calls(40_008, 8)) == all_with(:new, [3, 3, 5, 1, 1, 1, 1, 0])

  picker.take_down(6)
  picker.bring_up(6)
  expect picker.is_draining(6) and picker.flow_count_on(6) == 3

  for source_port in [40_000, 40_002, 40_006] { expect picker.forget(voice, call(source_port)) }
  expect picker.flow_count_on(6) == 0 and picker.flow_count() == 13
  expect place_each(edit picker, [call(40_000)]) == "new 0"

  expect picker.start_draining(8) fails NoSuchLane { lane: 8 }
  expect picker.forget_lane(8) fails NoSuchLane { lane: 8 }
}

test "a full port pushes no flow out, and has room again once one is forgotten" {
  var picker = voice_port(room: 3)
  expect place_each(edit picker, calls(40_000, 4)) == "new 6, new 4, new 6, unremembered 3"
  picker.take_down(6)
  expect place_each(edit picker, calls(40_000, 4)) == "moved 0, kept 4, moved 4, unremembered 3"

  expect picker.forget(voice, call(40_001))
  expect not picker.forget(voice, call(40_001))
  expect place_each(edit picker, [call(40_003), call(40_001)]) == "new 3, unremembered 4"
}

test "flows are forgotten by their latest time, and not by their last" {
  var picker = voice_port(room: 16)
  for (source_port, time) in [(40_000, 10), (40_001, 20), (40_002, 30), (40_001, 5)] {
    _ = picker.place(voice, call(source_port), time)
  }

  expect picker.forget_before(20) == 1
  expect picker.forget_before(21) == 1
  answers = calls(40_000, 3).map(flow => describe(picker.place(voice, flow, 40)))
  expect answers.join(", ") == "new 6, new 4, kept 6"
}

test "a clock that wraps looks like a late packet, so the flow keeps its larger time" {
  var picker = voice_port(room: 16)
  for time in [4_294_967_295, 5] { _ = picker.place(voice, call(40_000), time) }
  expect picker.forget_before(1_000_000) == 0
  expect picker.forget_before(4_294_967_296) == 1
}

test "a time may be any number, and doesn't advance while the class has no lane" {
  var picker = voice_port(room: 16)
  _ = picker.place(voice, "first", Int.min_value())
  _ = picker.place(voice, "last", Int.max_value())
  picker.set_allowed(voice, [])
  expect picker.place(voice, "first", Int.max_value()) is none

  expect picker.forget_before(Int.min_value()) == 0
  expect picker.forget_before(Int.max_value()) == 1
  expect picker.forget(voice, "last")
}

test "forgetting a flow that's too long doesn't forget the one that it starts with" {
  var picker = voice_port(room: 16)
  _ = picker.place(voice, [7; 40], 0)
  expect not picker.forget(voice, [7; 41]) and picker.flow_count() == 1
}

test "restored flows are counted and kept, whichever lanes the key would choose" {
  var picker = voice_port(room: 16)
  lanes: List<Int> = [0, 4, 4, 3, 2, 1, 3, 2]
  for i, flow in eight_flows() { expect picker.restore(voice, flow, lanes[i], time: 0) }
  expect picker.flow_count() == 8 and picker.flow_count_on(4) == 2 and picker.flow_count_on(6) == 0
  expect place_each(edit picker, eight_flows()) == all_with(:kept, lanes)
  expect pick_each(picker, eight_flows()) == [6, 4, 6, 3, 2, 1, 6, 2]
}

test "a flow is restored on a draining lane, which goes on draining" {
  var picker = voice_port(room: 16)
  picker.start_draining(6)
  expect picker.restore(voice, call(40_000), lane: 6, time: 0)
  expect place_each(edit picker, [call(40_000), call(40_002)]) == "kept 6, new 4"
  expect picker.flow_count_on(6) == 1 and picker.is_draining(6)
}

test "flows are restored before the settings are loaded, and judged when they're placed" {
  var picker = voice_port(lanes: [], room: 16)
  picker.take_down(2)
  for (source_port, lane) in [(40_000, 5), (40_001, 7), (40_003, 2)] {
    expect picker.restore(voice, call(source_port), lane, time: 0)
  }

  expect picker.place(voice, call(40_000), 0) is none
  expect picker.flow_count() == 3

  picker.set_allowed(voice, all_lanes(7))
  expect place_each(edit picker, [call(40_000), call(40_001), call(40_003)])
    == "kept 5, moved 4, moved 3"
}

test "a full port restores no new flow until one is forgotten" {
  var picker = voice_port(room: 2)
  expect calls(40_000, 3).map(flow => picker.restore(voice, flow, 7, 0)) == [true, true, false]
  expect place_each(edit picker, [call(40_002)]) == "unremembered 6"
  expect picker.restore(voice, call(40_002), lane: 8, time: 0) fails NoSuchLane { lane: 8 }

  expect picker.forget(voice, call(40_000))
  expect picker.restore(voice, call(40_002), lane: 7, time: 0)
  expect place_each(edit picker, [call(40_002)]) == "kept 7"
}

test "a port that's made without room restores nothing" {
  var picker = Picker.new(Key.new(key_a), lane_count: 8)
  picker.set_allowed(voice, all_lanes(8))
  expect not picker.restore(voice, call(40_000), lane: 7, time: 0)
}

fn Picker.refusal_to_restore(edit self, flow: [u8], lane: Int) -> Text? {
  _ = @restore(voice, flow, lane, time: 0) catch e { return "{e}" }
  none
}

test "restoring checks the lane first, and takes flows of up to 40 bytes" {
  var picker = voice_port(room: 16)
  expect picker.refusal_to_restore(call(40_000), lane: 8) == "the port has no lane 8"
  expect picker.refusal_to_restore(call(40_000), lane: -1) == "the port has no lane -1"
  expect picker.refusal_to_restore([0; 41], lane: 8) == "the port has no lane 8"
  expect not picker.restore(voice, [0; 41], lane: 0, time: 0)
  expect picker.restore(voice, [0; 40], lane: 0, time: 0)
  expect picker.restore(voice, [], lane: 0, time: 0)
  expect picker.flow_count_on(0) == 2 and picker.flow_count() == 2
}

test "a restored flow has its time, outlasts a new key, and is forgotten with its lane" {
  var picker = voice_port(room: 16)
  expect picker.restore(voice, call(40_000), lane: 7, time: 10)
  expect picker.restore(voice, call(40_001), lane: 7, time: 20)
  expect picker.forget_before(20) == 1

  picker.set_key(Key.new(key_b))
  expect place_each(edit picker, [call(40_001)]) == "kept 7"
  expect picker.forget_lane(7) == 1
  expect place_each(edit picker, [call(40_001)]) == "new 4"
}

test "a flow is restored only in its own class" {
  var picker = voice_port(room: 16)
  picker.set_allowed(best_effort, [0, 1])
  expect picker.restore(best_effort, call(40_000), lane: 1, time: 0)
  expect describe(picker.place(voice, call(40_000), 0)) == "new 6"
  expect describe(picker.place(best_effort, call(40_000), 0)) == "kept 1"
}

test "a flow that's placed before its turn isn't restored on another lane until it's forgotten" {
  var picker = voice_port(room: 16)
  expect describe(picker.place(voice, call(40_000), 20)) == "new 6"
  if each(false, true) { picker.take_down(6) }
  expect not picker.restore(voice, call(40_000), lane: 0, time: 10)
  expect picker.flow_count_on(0) == 0 and picker.forget_before(20) == 0

  picker.bring_up(6)
  expect place_each(edit picker, [call(40_000)]) == "kept 6"

  expect picker.forget(voice, call(40_000))
  expect picker.restore(voice, call(40_000), lane: 0, time: 10)
  expect place_each(edit picker, [call(40_000)]) == "kept 0"
}

test "a flow that's restored on its own lane is counted once, and keeps the later time" {
  var picker = voice_port(room: 16)
  expect describe(picker.place(voice, call(40_000), 20)) == "new 6"
  (time, later) = each((Int.min_value(), 20), (10, 20), (20, 20), (30, 30))
  expect picker.restore(voice, call(40_000), lane: 6, time)
  expect picker.flow_count() == 1 and picker.flow_count_on(6) == 1
  expect picker.forget_before(later) == 0
  expect picker.forget_before(later + 1) == 1
}

test "a full port keeps the later time of a flow that's restored again" {
  var picker = voice_port(room: 1)
  expect picker.restore(voice, call(40_000), lane: 7, time: 20)
  expect picker.restore(voice, call(40_000), lane: 7, time: 10)
  expect picker.forget_before(20) == 0
  expect place_each(edit picker, [call(40_000)]) == "kept 7"
}

test "a live flow that's restored with a stale time isn't forgotten as idle" {
  var picker = voice_port(room: 16)
  picker.take_down(6)
  expect describe(picker.place(voice, call(40_000), 100)) == "new 0"
  picker.bring_up(6)
  expect picker.restore(voice, call(40_000), lane: 0, time: 5)
  expect picker.forget_before(100) == 0
  expect describe(picker.place(voice, call(40_000), 0)) == "kept 0"
  expect picker.forget_before(101) == 1
}

test "a full port restores a flow that it remembers on that lane, and no other" {
  var picker = voice_port(room: 1)
  expect picker.restore(voice, call(40_000), lane: 7, time: 10)
  expect picker.restore(voice, call(40_000), lane: 7, time: 100)
  expect picker.flow_count() == 1 and picker.flow_count_on(7) == 1
  expect not picker.restore(voice, call(40_001), lane: 7, time: 100)
  expect picker.refusal_to_restore(call(40_000), lane: 8) == "the port has no lane 8"
  expect picker.forget_before(100) == 0
  expect place_each(edit picker, [call(40_000)]) == "kept 7"
}

test "a flow is restored again on a lane that's down and draining, and moves when it's placed" {
  var picker = voice_port(room: 1)
  expect picker.restore(voice, call(40_000), lane: 2, time: 10)
  picker.take_down(2)
  picker.start_draining(2)
  expect picker.restore(voice, call(40_000), lane: 2, time: 20)
  expect picker.forget_before(20) == 0
  expect place_each(edit picker, [call(40_000)]) == "moved 6"
}

test "a flow that isn't restored on another lane doesn't get the later time either" {
  var picker = voice_port(room: 16)
  expect describe(picker.place(voice, call(40_000), 10)) == "new 6"
  expect not picker.restore(voice, call(40_000), lane: 0, time: 100)
  picker.take_down(6)
  expect not picker.restore(voice, call(40_000), lane: 0, time: 100)
  expect picker.flow_count_on(6) == 1
  expect picker.forget_before(50) == 1
  expect picker.restore(voice, call(40_000), lane: 0, time: 100)
}
