// Restoring flows after a restart. test/restart.sh tests README.md's example of it.

import lanepicker { Key, NoSuchLane, Picker }
import ./helpers {
  all_lanes, all_with, best_effort, call, calls, describe, eight_flows, key_a, key_b, pick_each,
  place_each, voice, voice_port,
}

fn Picker.refusal_to_restore(edit self, flow: [u8], lane: Int) -> Text? {
  _ = @restore(voice, flow, lane, time: 0) catch e { return "{e}" }
  none
}

test "restored flows are counted and kept, whichever lanes the key would choose" {
  var picker = voice_port(room: 16)
  lanes: List<Int> = [0, 4, 4, 3, 2, 1, 3, 2]
  for i, flow in eight_flows() { expect picker.restore(voice, flow, lanes[i], time: 0) }
  expect picker.flow_count() == 8 and picker.flow_count_on(4) == 2 and picker.flow_count_on(6) == 0
  expect place_each(edit picker, eight_flows()) == all_with(:kept, lanes)
  expect pick_each(picker, eight_flows()) == [6, 4, 6, 3, 2, 1, 6, 2]
}

test "a flow is restored on a draining lane, which goes on draining" {
  var picker = voice_port(room: 16)
  picker.start_draining(6)
  expect picker.restore(voice, call(40_000), lane: 6, time: 0)
  expect place_each(edit picker, [call(40_000), call(40_002)]) == "kept 6, new 4"
  expect picker.flow_count_on(6) == 1 and picker.is_draining(6)
}

test "flows are restored before the settings are loaded, and judged when they're placed" {
  var picker = voice_port(lanes: [], room: 16)
  picker.take_down(2)
  for (source_port, lane) in [(40_000, 5), (40_001, 7), (40_003, 2)] {
    expect picker.restore(voice, call(source_port), lane, time: 0)
  }

  expect picker.place(voice, call(40_000), 0) is none
  expect picker.flow_count() == 3

  picker.set_allowed(voice, all_lanes(7))
  expect place_each(edit picker, [call(40_000), call(40_001), call(40_003)])
    == "kept 5, moved 4, moved 3"
}

test "a restored flow that's placed while the settings are half loaded moves for good" {
  var picker = voice_port(room: 16)
  expect picker.restore(voice, call(40_000), lane: 0, time: 0)
  picker.set_allowed(voice, [1])
  expect place_each(edit picker, [call(40_000)]) == "moved 1"

  picker.set_allowed(voice, all_lanes(8))
  expect place_each(edit picker, [call(40_000)]) == "kept 1"
  expect picker.pick(voice, call(40_000)) == 6
  expect not picker.restore(voice, call(40_000), lane: 0, time: 0)
}

test "a restored flow has its time, outlasts a new key, and is forgotten with its lane" {
  var picker = voice_port(room: 16)
  expect picker.restore(voice, call(40_000), lane: 7, time: 10)
  expect picker.restore(voice, call(40_001), lane: 7, time: 20)
  expect picker.forget_before(20) == 1

  picker.set_key(Key.new(key_b))
  expect place_each(edit picker, [call(40_001)]) == "kept 7"
  expect picker.forget_lane(7) == 1
  expect place_each(edit picker, [call(40_001)]) == "new 4"
}

test "a flow is restored only in its own class" {
  var picker = voice_port(room: 16)
  picker.set_allowed(best_effort, [0, 1])
  expect picker.restore(best_effort, call(40_000), lane: 1, time: 0)
  expect describe(picker.place(voice, call(40_000), 0)) == "new 6"
  expect describe(picker.place(best_effort, call(40_000), 0)) == "kept 1"
}

test "restoring checks the lane first, and takes flows of up to 40 bytes" {
  var picker = voice_port(room: 16)
  expect picker.refusal_to_restore(call(40_000), lane: 8) == "the port has no lane 8"
  expect picker.refusal_to_restore(call(40_000), lane: -1) == "the port has no lane -1"
  expect picker.refusal_to_restore([0; 41], lane: 8) == "the port has no lane 8"
  expect not picker.restore(voice, [0; 41], lane: 0, time: 0)
  expect picker.restore(voice, [0; 40], lane: 0, time: 0)
  expect picker.restore(voice, [], lane: 0, time: 0)
  expect picker.flow_count_on(0) == 2 and picker.flow_count() == 2
}

test "a port that's made without room restores nothing" {
  var picker = Picker.new(Key.new(key_a), lane_count: 8)
  picker.set_allowed(voice, all_lanes(8))
  expect not picker.restore(voice, call(40_000), lane: 7, time: 0)
}

test "a full port restores no new flow until one is forgotten" {
  var picker = voice_port(room: 2)
  expect calls(40_000, 3).map(flow => picker.restore(voice, flow, 7, 0)) == [true, true, false]
  expect place_each(edit picker, [call(40_002)]) == "unremembered 6"
  expect picker.restore(voice, call(40_002), lane: 8, time: 0) fails NoSuchLane { lane: 8 }

  expect picker.forget(voice, call(40_000))
  expect picker.restore(voice, call(40_002), lane: 7, time: 0)
  expect place_each(edit picker, [call(40_002)]) == "kept 7"
}

type Arrival = placed | placed_during_an_outage | restored

// Has the port remember flow 40000, and returns its lane. Only the first way gives it `pick`'s.
fn Picker.remember_call(edit self, arrival: Arrival, time: Int) -> Int {
  match arrival {
    :placed => {
      expect describe(@place(voice, call(40_000), time)) == "new 6"
      6
    }
    :placed_during_an_outage => {
      @take_down(6)
      expect describe(@place(voice, call(40_000), time)) == "new 0"
      @bring_up(6)
      0
    }
    :restored => {
      expect @restore(voice, call(40_000), lane: 7, time)
      7
    }
  }
}

test "a flow that's restored on its own lane is counted once, and keeps the later time" {
  room = each(1, 16)
  (first, second, later) = each(
    (20, Int.min_value(), 20),
    (20, 10, 20),
    (100, 5, 100),
    (20, 20, 20),
    (20, 30, 30),
    (10, 100, 100),
  )

  var picker = voice_port(room: room)
  lane = picker.remember_call(each(Arrival.all), first)
  expect picker.restore(voice, call(40_000), lane, second)
  expect picker.flow_count() == 1 and picker.flow_count_on(lane) == 1

  // A full port makes this exception for no other flow, and still checks the lane.
  if room == 1 { expect not picker.restore(voice, call(40_001), lane, second) }
  expect picker.refusal_to_restore(call(40_000), lane: 8) == "the port has no lane 8"

  expect picker.forget_before(later) == 0
  if each(false, true) {
    expect place_each(edit picker, [call(40_000)]) == "kept {lane}"
  }

  expect picker.forget_before(later + 1) == 1
}

test "a flow is restored again on a lane that's down and draining, and moves when it's placed" {
  var picker = voice_port(room: 1)
  expect picker.restore(voice, call(40_000), lane: 2, time: 10)
  picker.take_down(2)
  picker.start_draining(2)
  expect picker.restore(voice, call(40_000), lane: 2, time: 20)
  expect picker.forget_before(20) == 0
  expect place_each(edit picker, [call(40_000)]) == "moved 6"
}

test "a flow that's placed before its turn isn't restored on another lane until it's forgotten" {
  var picker = voice_port(room: 16)
  expect describe(picker.place(voice, call(40_000), 20)) == "new 6"
  if each(false, true) { picker.take_down(6) }
  expect not picker.restore(voice, call(40_000), lane: 0, time: 10)
  expect picker.flow_count_on(0) == 0 and picker.forget_before(20) == 0

  picker.bring_up(6)
  expect place_each(edit picker, [call(40_000)]) == "kept 6"

  expect picker.forget(voice, call(40_000))
  expect picker.restore(voice, call(40_000), lane: 0, time: 10)
  expect place_each(edit picker, [call(40_000)]) == "kept 0"
}

test "a flow that isn't restored on another lane doesn't get the later time either" {
  var picker = voice_port(room: 16)
  expect describe(picker.place(voice, call(40_000), 10)) == "new 6"
  expect not picker.restore(voice, call(40_000), lane: 0, time: 100)
  picker.take_down(6)
  expect not picker.restore(voice, call(40_000), lane: 0, time: 100)
  expect picker.flow_count_on(6) == 1
  expect picker.forget_before(50) == 1
  expect picker.restore(voice, call(40_000), lane: 0, time: 100)
}
