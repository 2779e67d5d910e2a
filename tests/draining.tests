// Draining a lane.

import lanepicker { Key, NoSuchLane }
import ./helpers {
  all_with, call, calls, eight_flows, key_b, pick_each, place_each, voice, voice_port,
}

test "a draining lane is passed over until one stop, however often it was started" {
  var picker = voice_port()
  picker.start_draining(6)
  picker.start_draining(6)
  expect picker.is_draining(6) and picker.is_usable(voice, 6)
  expect pick_each(picker, eight_flows()) == [0, 4, 4, 3, 2, 1, 3, 2]

  picker.stop_draining(6)
  picker.stop_draining(5)
  expect not picker.is_draining(6) and not picker.is_draining(5)
  expect pick_each(picker, eight_flows()) == [6, 4, 6, 3, 2, 1, 6, 2]
}

test "a class whose usable lanes are all draining chooses as if none were" {
  var picker = voice_port(lanes: [5, 6, 7])
  picker.start_draining(5)
  picker.start_draining(6)
  expect pick_each(picker, eight_flows()) == [7, 7, 7, 7, 7, 7, 7, 7]
  picker.take_down(7)
  expect pick_each(picker, eight_flows()) == [6, 5, 6, 5, 6, 6, 6, 5]
}

test "a drain outlasts a flap and a new key, and doesn't bring a lane up" {
  var picker = voice_port()
  picker.start_draining(6)
  picker.take_down(6)
  picker.bring_up(6)
  picker.set_key(Key.new(key_b))
  expect picker.is_draining(6) and picker.is_up(6)

  picker.take_down(7)
  picker.start_draining(7)
  picker.stop_draining(7)
  expect not picker.is_up(7)
}

test "a draining lane keeps its flows, gets no new ones, and empties as they're forgotten" {
  var picker = voice_port(room: 16)
  _ = place_each(edit picker, eight_flows())
  picker.start_draining(6)
  expect place_each(edit picker, eight_flows()) == all_with(:kept, [6, 4, 6, 3, 2, 1, 6, 2])
  expect pick_each(picker, eight_flows()) == [0, 4, 4, 3, 2, 1, 3, 2]
  expect place_each(edit picker, calls(40_008, 8)) == all_with(:new, [3, 3, 5, 1, 1, 1, 1, 0])

  picker.take_down(6)
  picker.bring_up(6)
  expect picker.is_draining(6) and picker.flow_count_on(6) == 3

  for source_port in [40_000, 40_002, 40_006] { expect picker.forget(voice, call(source_port)) }
  expect picker.flow_count_on(6) == 0 and picker.flow_count() == 13
  expect place_each(edit picker, [call(40_000)]) == "new 0"

  expect picker.start_draining(8) fails NoSuchLane { lane: 8 }
  expect picker.forget_lane(8) fails NoSuchLane { lane: 8 }
}

test "an outage of a class's other lanes refills a draining lane" {
  var picker = voice_port(lanes: [5, 6], room: 16)
  picker.start_draining(5)
  expect place_each(edit picker, eight_flows()) == all_with(:new, [6; 8])
  expect picker.flow_count_on(5) == 0

  picker.take_down(6)
  expect place_each(edit picker, eight_flows()) == all_with(:moved, [5; 8])

  picker.bring_up(6)
  expect place_each(edit picker, eight_flows()) == all_with(:kept, [5; 8])
  expect picker.flow_count_on(5) == 8 and picker.is_draining(5)
  expect place_each(edit picker, [call(40_008)]) == "new 6"
}
