// Takes a lane down and changes the key, under a million flows on a usual port, and under fewer on
// one far wider than that.

import lanepicker { Key, Picker }

fn check_take_down(lane_count: Size, flow_count: Size) {
  var picker = Picker.new(Key.new("only for testing"), lane_count)
  picker.set_allowed(63, List.filled_by(lane_count, lane => lane))
  before = List.filled_by(flow_count, i => picker.pick(63, u64(i).be_bytes()))
  downed = before[0] else panic("no lane, though all are up")
  picker.take_down(downed)

  var moved = 0
  for i, lane in before {
    now = picker.pick(63, u64(i).be_bytes()) else panic("no lane, though only one is down")
    if (now != lane) != (lane == downed) { panic("flow {i} is on the wrong lane") }
    if now != lane { moved += 1 }
  }

  Console.print("{lane_count} lanes: {moved} of {flow_count} flows moved")
}

fn port_with_lane_0_down(key: Key, lane_count: Size) -> Picker {
  var picker = Picker.new(key, lane_count)
  picker.set_allowed(63, List.filled_by(lane_count, lane => lane))
  picker.take_down(0)
  picker
}

fn check_key_change(lane_count: Size, flow_count: Size) {
  new_key = Key.new("also for testing")
  new_port = port_with_lane_0_down(new_key, lane_count)
  var picker = port_with_lane_0_down(Key.new("only for testing"), lane_count)
  picker.set_key(new_key)
  for i in 0..flow_count {
    flow = u64(i).be_bytes()
    if picker.pick(63, flow) != new_port.pick(63, flow) { panic("flow {i} is on the wrong lane") }
  }
}

fn main() {
  check_take_down(8, 1_000_000)
  check_take_down(100_000, 100)
  check_key_change(8, 1_000_000)
  check_key_change(100_000, 100)
}
