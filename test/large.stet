// Takes a lane down and changes the key, under a million flows on a usual port, and under fewer on
// one far wider than that. It does both with remembered flows too, drains a lane, and restarts.

import lanepicker { Dscp, Key, Outcome, Picker }

// Every flow here is of the highest class that there is.
const last_class: Dscp = 63

fn first_key() -> Key { Key.new("only for testing") }

fn second_key() -> Key { Key.new("also for testing") }

fn allow_every_lane(edit picker: Picker, lane_count: Size) {
  picker.set_allowed(last_class, List.filled_by(lane_count, lane => lane))
}

fn open_port(key: Key, lane_count: Size, room: Size = 0) -> Picker {
  var picker = Picker.new(key, lane_count, room)
  allow_every_lane(edit picker, lane_count)
  picker
}

fn check_take_down(lane_count: Size, flow_count: Size) {
  var picker = open_port(first_key(), lane_count)
  before = List.filled_by(flow_count, i => picker.pick(last_class, u64(i).be_bytes()))
  downed = before[0] else panic("no lane, though all are up")
  picker.take_down(downed)

  var moved = 0
  for i, lane in before {
    now = picker.pick(last_class, u64(i).be_bytes()) else panic("no lane, though only one is down")
    if (now != lane) != (lane == downed) { panic("flow {i} is on the wrong lane") }
    if now != lane { moved += 1 }
  }

  Console.print("{lane_count} lanes: {moved} of {flow_count} flows moved")
}

fn port_with_lane_0_down(key: Key, lane_count: Size) -> Picker {
  var picker = open_port(key, lane_count)
  picker.take_down(0)
  picker
}

fn check_key_change(lane_count: Size, flow_count: Size) {
  new_key = second_key()
  new_port = port_with_lane_0_down(new_key, lane_count)
  var picker = port_with_lane_0_down(first_key(), lane_count)
  picker.set_key(new_key)
  for i in 0..flow_count {
    flow = u64(i).be_bytes()
    if picker.pick(last_class, flow) != new_port.pick(last_class, flow) {
      panic("flow {i} is on the wrong lane")
    }
  }
}

// Returns a flow of the largest size that's remembered.
fn long_flow(number: Int) -> [u8; 40] {
  var flow = [u8(0); 40]
  flow[32..].copy_from(u64(number).be_bytes())
  flow
}

// Places a flow, with its number as the time, and returns its lane.
fn expect_placed(edit picker: Picker, number: Int, expected: Outcome) -> Int {
  placement =
    picker.place(last_class, long_flow(number), number) else panic("flow {number} has no lane")
  if placement.outcome != expected { panic("flow {number} is {placement.outcome.name}") }
  placement.lane
}

fn check_full_room(lane_count: Size, room: Size) {
  var picker = open_port(first_key(), lane_count, room)
  lanes = List.filled_by(room, i => expect_placed(edit picker, i, :new))
  _ = expect_placed(edit picker, room, :unremembered)

  drained = lanes[0]
  picker.start_draining(drained)
  picker.set_key(second_key())
  for i, lane in lanes {
    if expect_placed(edit picker, i, :kept) != lane { panic("flow {i} is on the wrong lane") }
  }

  // Every flow is replaced by a new one, while the room stays full.
  for i in 0..room {
    if not picker.forget(last_class, long_flow(i)) { panic("flow {i} was lost") }
    _ = expect_placed(edit picker, room + i, :new)
  }

  if picker.flow_count_on(drained) != 0 { panic("the draining lane has flows") }
  idle = picker.forget_before(room + room / 2)
  if idle != room / 2 { panic("{idle} flows were idle") }
  var rest = 0
  for lane in 0..lane_count { rest += picker.forget_lane(lane) }
  if idle + rest != room or picker.flow_count() != 0 { panic("the counts are wrong") }
}

// The flows that left a lane while it was down are the ones that a new port would move.
fn check_restart(lane_count: Size, room: Size) {
  key = first_key()
  old_port = port_with_lane_0_down(key, lane_count)
  lanes =
    List.filled_by(room, i => old_port.pick(last_class, long_flow(i)) else panic("only 0 is down"))

  var picker = Picker.new(key, lane_count, room)
  for i, lane in lanes {
    if not picker.restore(last_class, long_flow(i), lane, time: i) {
      panic("flow {i} wasn't restored")
    }
  }

  if picker.restore(last_class, long_flow(room), lane: 0, time: 0) { panic("the room isn't full") }

  // The same flows are read back again, with a time that's earlier than any of theirs.
  for i, lane in lanes {
    if not picker.restore(last_class, long_flow(i), lane, time: -1) {
      panic("flow {i} was turned down")
    }
  }

  if picker.forget_before(0) != 0 { panic("a flow's time went back") }
  if picker.flow_count() != room or picker.flow_count_on(0) != 0 { panic("the counts are wrong") }

  allow_every_lane(edit picker, lane_count)
  for i, lane in lanes {
    if expect_placed(edit picker, i, :kept) != lane { panic("flow {i} is on the wrong lane") }
  }
}

fn main() {
  check_take_down(8, 1_000_000)
  check_take_down(100_000, 100)
  check_key_change(8, 1_000_000)
  check_key_change(100_000, 100)
  check_full_room(8, 1_000_000)
  check_full_room(100_000, 100)
  check_restart(8, 1_000_000)
  check_restart(100_000, 100)
}
