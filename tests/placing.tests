// Placing flows, so that the port remembers their lanes.

import lanepicker { Key, Outcome, Picker }
import ./helpers {
  all_lanes, all_with, best_effort, call, calls, describe, eight_flows, key_a, lane_counts,
  pick_each, place_each, voice, voice_port,
}

fn Picker.tally(edit self, flows: [List<u8>]) -> Map<Outcome, Int> {
  var tally = Map<Outcome, Int>()
  for flow in flows {
    placement = @place(voice, flow, 0) else panic("voice has a usable lane")
    tally.increment(placement.outcome)
  }

  tally
}

test "a placed flow moves once when its lane goes down, and doesn't move back" {
  var picker = voice_port(room: 16)
  expect place_each(edit picker, eight_flows()) == all_with(:new, [6, 4, 6, 3, 2, 1, 6, 2])
  picker.take_down(6)
  picker.bring_up(6)
  expect place_each(edit picker, eight_flows()) == all_with(:kept, [6, 4, 6, 3, 2, 1, 6, 2])

  picker.take_down(6)
  expect picker.flow_count_on(6) == 3
  expect place_each(edit picker, eight_flows())
    == "moved 0, kept 4, moved 4, kept 3, kept 2, kept 1, moved 3, kept 2"

  picker.bring_up(6)
  expect place_each(edit picker, eight_flows()) == all_with(:kept, [0, 4, 4, 3, 2, 1, 3, 2])
  expect pick_each(picker, eight_flows()) == [6, 4, 6, 3, 2, 1, 6, 2]
  expect picker.flow_count_on(6) == 0 and picker.flow_count_on(4) == 2
}

test "a flow leaves a forbidden lane, and is still remembered while its class has none" {
  var picker = voice_port(lanes: [5, 6, 7], room: 16)
  picker.start_draining(5)
  picker.start_draining(6)
  expect pick_each(picker, eight_flows()) == [7, 7, 7, 7, 7, 7, 7, 7]
  picker.take_down(7)
  expect place_each(edit picker, eight_flows()) == all_with(:new, [6, 5, 6, 5, 6, 6, 6, 5])

  picker.start_draining(7)
  picker.stop_draining(7)
  expect not picker.is_up(7)
  picker.bring_up(7)
  expect place_each(edit picker, eight_flows()) == all_with(:kept, [6, 5, 6, 5, 6, 6, 6, 5])

  picker.set_allowed(voice, [6, 7])
  expect place_each(edit picker, eight_flows())
    == "kept 6, moved 7, kept 6, moved 7, kept 6, kept 6, kept 6, moved 7"

  picker.set_allowed(voice, [])
  for flow in eight_flows() { expect picker.place(voice, flow, 0) is none }
  expect picker.flow_count() == 8

  picker.set_allowed(voice, [5, 6, 7])
  expect place_each(edit picker, eight_flows()) == all_with(:kept, [6, 7, 6, 7, 6, 6, 6, 7])
}

test "a full port's flows move at most once when a lane goes out and comes back" {
  var picker = voice_port(room: 65_536)
  flows = calls(0, 65_536)
  expect picker.tally(flows) == Map.of_pairs([(Outcome.new, 65_536)])
  expect picker.flow_count_on(3) == 8293

  picker.take_down(3)
  expect picker.tally(flows) == Map.of_pairs([(Outcome.moved, 8293), (Outcome.kept, 57_243)])

  picker.bring_up(3)
  expect picker.tally(flows) == Map.of_pairs([(Outcome.kept, 65_536)])
  expect lane_counts(picker) == [9438, 9392, 9254, 0, 9241, 9506, 9320, 9385]
}

test "flows are told apart by class and size, and are remembered up to 40 bytes" {
  var picker = voice_port(room: 16)
  picker.set_allowed(best_effort, [0, 1])
  expect describe(picker.place(voice, call(40_000), 0)) == "new 6"
  expect describe(picker.place(best_effort, call(40_000), 0)) == "new 0"
  expect describe(picker.place(voice, call(40_000), 0)) == "kept 6"

  zeros = [0, 1, 40, 41].map(size => List.filled(size, u8(0)))
  expect place_each(edit picker, zeros) == "new 3, new 1, new 6, unremembered 5"
  expect place_each(edit picker, zeros) == "kept 3, kept 1, kept 6, unremembered 5"
  expect picker.flow_count() == 5
}

test "a port that's made without room remembers nothing" {
  var picker = Picker.new(Key.new(key_a), lane_count: 8)
  picker.set_allowed(voice, all_lanes(8))
  expect place_each(edit picker, List.filled(3, call(40_000))) == all_with(:unremembered, [6, 6, 6])
  expect picker.flow_count() == 0
}

test "a full port pushes no flow out, and has room again once one is forgotten" {
  var picker = voice_port(room: 3)
  expect place_each(edit picker, calls(40_000, 4)) == "new 6, new 4, new 6, unremembered 3"
  picker.take_down(6)
  expect place_each(edit picker, calls(40_000, 4)) == "moved 0, kept 4, moved 4, unremembered 3"

  expect picker.forget(voice, call(40_001))
  expect not picker.forget(voice, call(40_001))
  expect place_each(edit picker, [call(40_003), call(40_001)]) == "new 3, unremembered 4"
}

test "an unremembered flow follows each change to its lane, and isn't counted" {
  var picker = voice_port(room: 1)
  expect place_each(edit picker, [call(40_001), call(40_000)]) == "new 4, unremembered 6"
  picker.take_down(6)
  expect place_each(edit picker, [call(40_000)]) == "unremembered 0"
  picker.bring_up(6)
  expect place_each(edit picker, [call(40_000)]) == "unremembered 6"
  picker.start_draining(6)
  expect place_each(edit picker, [call(40_000)]) == "unremembered 0"
  expect picker.flow_count_on(0) == 0 and picker.flow_count_on(6) == 0 and picker.flow_count() == 1
}
