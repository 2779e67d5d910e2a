// Allowing lanes, taking them down and bringing them up, and naming a lane that doesn't exist.

import lanepicker { Dscp, Key, NoSuchLane, Picker }
import ./helpers { all_lanes, best_effort, call, key_a, voice, voice_port }

// The ports that this is asked of have four lanes.
fn Picker.usable_lanes(self, dscp: Dscp) -> List<Int> {
  all_lanes(4).filter(lane => @is_usable(dscp, lane))
}

test "a class may use only the lanes that it was last given" {
  var picker = Picker.new(Key.new(key_a), 4)
  expect picker.usable_lanes(voice).is_empty()
  picker.set_allowed(voice, [3, 0, 3])
  expect picker.usable_lanes(voice) == [0, 3]
  picker.set_allowed(voice, [1])
  expect picker.usable_lanes(voice) == [1]
  expect picker.usable_lanes(best_effort).is_empty()
}

test "a lane goes down and comes back for every class, however often it's told to" {
  var picker = voice_port(lane_count: 4, lanes: [0, 1])
  picker.take_down(1)
  picker.take_down(1)
  picker.set_allowed(best_effort, [1, 2])
  expect picker.usable_lanes(voice) == [0] and picker.usable_lanes(best_effort) == [2]

  picker.bring_up(1)
  picker.bring_up(3)
  expect picker.usable_lanes(voice) == [0, 1] and picker.usable_lanes(best_effort) == [1, 2]
}

test "a lane that the port doesn't have is refused, and nothing changes" {
  var picker = voice_port(lane_count: 4, lanes: [0])
  lane = each(-1, 4, Int.min_value(), Int.max_value())
  expect picker.set_allowed(voice, [1, lane]) fails NoSuchLane { lane: named } and named == lane
  expect picker.take_down(lane) fails NoSuchLane { lane: named } and named == lane
  expect picker.bring_up(lane) fails NoSuchLane { lane: named } and named == lane
  expect picker.start_draining(lane) fails NoSuchLane { lane: named } and named == lane
  expect picker.stop_draining(lane) fails NoSuchLane { lane: named } and named == lane
  expect picker.forget_lane(lane) fails NoSuchLane { lane: named } and named == lane
  expect picker.restore(voice, "call", lane, 0) fails NoSuchLane { lane: named } and named == lane
  expect picker.usable_lanes(voice) == [0] and not picker.is_up(lane)
  expect not picker.is_draining(lane) and picker.flow_count_on(lane) == 0
}

test "a list with several unknown lanes is refused for the first of them" {
  var picker = Picker.new(Key.new(key_a), 4)
  expect picker.set_allowed(voice, [1, 7, -1, 9, 2]) fails NoSuchLane { lane: 7 }
}

test "a port with no lanes places, restores and forgets nothing" {
  var picker = voice_port(lane_count: 0, room: 16)
  expect picker.place(voice, call(40_000), 0) is none
  expect picker.restore(voice, call(40_000), lane: 0, time: 0) fails NoSuchLane { lane: 0 }
  expect picker.forget_lane(0) fails NoSuchLane { lane: 0 }
  expect "{NoSuchLane { lane: 0 }}" == "the port has no lane 0"
  expect not picker.forget(voice, call(40_000))
  expect picker.flow_count() == 0
}

expect "{NoSuchLane { lane: 8 }}" == "the port has no lane 8"
expect Dscp.of(63) == 63 and Dscp.of(64) is none and Dscp.of(-1) is none
