// Drains a lane under a million flows on a usual port, and under fewer on one far wider than that.

import lanepicker { Key, Picker }

fn check_drain(lane_count: Size, flow_count: Size) {
  var picker = Picker.new(Key.new("only for testing"), lane_count)
  picker.set_allowed(63, List.filled_by(lane_count, lane => lane))
  before = List.filled_by(flow_count, i => picker.pick(63, u64(i).be_bytes()))
  drained = before[0] else panic("no lane, though all are up")
  picker.take_down(drained)

  var moved = 0
  for i, lane in before {
    now = picker.pick(63, u64(i).be_bytes()) else panic("no lane, though only one is down")
    if (now != lane) != (lane == drained) { panic("flow {i} is on the wrong lane") }
    if now != lane { moved += 1 }
  }

  Console.print("{lane_count} lanes: {moved} of {flow_count} flows moved")
}

fn main() {
  check_drain(8, 1_000_000)
  check_drain(100_000, 100)
}
