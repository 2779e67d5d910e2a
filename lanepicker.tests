const voice: Dscp = 46
const best_effort: Dscp = 0

fn test_key() -> Key { Key.new(List.filled_by(16, i => u8(i))) }

fn Picker.usable_lanes(self, dscp: Dscp) -> List<Int> {
  List.filled_by(@up.size, lane => lane).filter(lane => @is_usable(dscp, lane))
}

test "a class may use only the lanes that it was last given" {
  var picker = Picker.new(test_key(), 4)
  expect picker.usable_lanes(voice).is_empty()
  picker.set_allowed(voice, [3, 0, 3])
  expect picker.usable_lanes(voice) == [0, 3]
  picker.set_allowed(voice, [1])
  expect picker.usable_lanes(voice) == [1]
  expect picker.usable_lanes(best_effort).is_empty()
}

test "a lane goes down and comes back for every class, however often it's told to" {
  var picker = Picker.new(test_key(), 4)
  picker.set_allowed(voice, [0, 1])
  picker.take_down(1)
  picker.take_down(1)
  picker.set_allowed(best_effort, [1, 2])
  expect picker.usable_lanes(voice) == [0] and picker.usable_lanes(best_effort) == [2]

  picker.bring_up(1)
  picker.bring_up(3)
  expect picker.usable_lanes(voice) == [0, 1] and picker.usable_lanes(best_effort) == [1, 2]
}

test "a lane that the port doesn't have is refused, and nothing changes" {
  var picker = Picker.new(test_key(), 4)
  picker.set_allowed(voice, [0])
  lane = each(-1, 4, Int.min_value(), Int.max_value())
  expect picker.set_allowed(voice, [1, lane]) fails NoSuchLane { lane: named } and named == lane
  expect picker.take_down(lane) fails NoSuchLane { .. }
  expect picker.bring_up(lane) fails NoSuchLane { .. }
  expect picker.usable_lanes(voice) == [0] and not picker.is_up(lane)
}

expect "{NoSuchLane { lane: 8 }}" == "the port has no lane 8"
expect Dscp.of(63) == 63 and Dscp.of(64) is none and Dscp.of(-1) is none
