import ./tests/helpers {
  IpVersion, all_lanes, all_with, best_effort, call, calls, describe, eight_flows, key_a, key_b,
  numbered_flows, pick_each, place_each, voice, voice_port,
}

// The ports that this is asked of have four lanes.
fn Picker.usable_lanes(self, dscp: Dscp) -> List<Int> {
  all_lanes(4).filter(lane => @is_usable(dscp, lane))
}

test "a class may use only the lanes that it was last given" {
  var picker = Picker.new(Key.new(key_a), 4)
  expect picker.usable_lanes(voice).is_empty()
  picker.set_allowed(voice, [3, 0, 3])
  expect picker.usable_lanes(voice) == [0, 3]
  picker.set_allowed(voice, [1])
  expect picker.usable_lanes(voice) == [1]
  expect picker.usable_lanes(best_effort).is_empty()
}

test "a lane goes down and comes back for every class, however often it's told to" {
  var picker = voice_port(lane_count: 4, lanes: [0, 1])
  picker.take_down(1)
  picker.take_down(1)
  picker.set_allowed(best_effort, [1, 2])
  expect picker.usable_lanes(voice) == [0] and picker.usable_lanes(best_effort) == [2]

  picker.bring_up(1)
  picker.bring_up(3)
  expect picker.usable_lanes(voice) == [0, 1] and picker.usable_lanes(best_effort) == [1, 2]
}

test "a lane that the port doesn't have is refused, and nothing changes" {
  var picker = voice_port(lane_count: 4, lanes: [0])
  lane = each(-1, 4, Int.min_value(), Int.max_value())
  expect picker.set_allowed(voice, [1, lane]) fails NoSuchLane { lane: named } and named == lane
  expect picker.take_down(lane) fails NoSuchLane { lane: named } and named == lane
  expect picker.bring_up(lane) fails NoSuchLane { lane: named } and named == lane
  expect picker.start_draining(lane) fails NoSuchLane { lane: named } and named == lane
  expect picker.stop_draining(lane) fails NoSuchLane { lane: named } and named == lane
  expect picker.forget_lane(lane) fails NoSuchLane { lane: named } and named == lane
  expect picker.restore(voice, "call", lane, 0) fails NoSuchLane { lane: named } and named == lane
  expect picker.usable_lanes(voice) == [0] and not picker.is_up(lane)
  expect not picker.is_draining(lane) and picker.flow_count_on(lane) == 0
}

test "a list with several unknown lanes is refused for the first of them" {
  var picker = Picker.new(Key.new(key_a), 4)
  expect picker.set_allowed(voice, [1, 7, -1, 9, 2]) fails NoSuchLane { lane: 7 }
}

expect "{NoSuchLane { lane: 8 }}" == "the port has no lane 8"
expect Dscp.of(63) == 63 and Dscp.of(64) is none and Dscp.of(-1) is none

// The expected lanes came from a separate implementation, in Python.
test "flows get the same lanes in every release" {
  expect pick_each(voice_port(), numbered_flows(12)) == [1, 1, 5, 7, 4, 5, 3, 1, 2, 0, 2, 5]
  expect pick_each(voice_port(lanes: [6, 1, 4]), numbered_flows(12))
    == [1, 1, 4, 1, 4, 1, 4, 1, 4, 1, 4, 4]

  wide = voice_port(lane_count: 1000)
  expect wide.pick(voice, []) == 450
  expect wide.pick(voice, List.filled(1500, u8(0xff))) == 520
}

test "a class whose lanes are all down gets none, though other lanes are up" {
  var picker = voice_port(lane_count: 4, lanes: [1, 2])
  picker.set_allowed(best_effort, all_lanes(4))
  picker.take_down(1)
  expect picker.pick(voice, "call") == 2
  picker.take_down(2)
  expect picker.pick(voice, "call") is none
  expect picker.pick(best_effort, "call") is some(0 | 3)
}

test "a class that was given no lanes gets none" {
  expect voice_port(lane_count: 4).pick(63, "call") is none
  expect voice_port(lane_count: 4, lanes: []).pick(voice, "call") is none
  expect voice_port(lane_count: 0, lanes: []).pick(voice, "call") is none
}

test "a lane's flows move when it goes down, and only those, and then they come back" {
  var picker = voice_port()
  lane = each(0..8)
  before = pick_each(picker, numbered_flows(200))
  expect before.has(lane)

  picker.take_down(lane)
  for i, now in pick_each(picker, numbered_flows(200)) {
    expect (now != before[i]) == (before[i] == lane)
  }

  picker.bring_up(lane)
  expect pick_each(picker, numbered_flows(200)) == before
}

// Each lane's count has to be within four standard deviations of an equal share. The inputs are
// fixed, so this can't fail by chance from one run to the next.
fn expect_even(placed: [Int], lanes: [Int]) {
  expect placed.size >= 100 * lanes.size
  chance = 1.0 / F64(lanes.size)
  share = F64(placed.size) * chance
  deviation = (share * (1.0 - chance)).sqrt()
  for lane in lanes {
    expect (F64(placed.count(each => each == lane)) - share).abs() <= 4.0 * deviation
  }
}

test "flows spread evenly, however the lanes are numbered" {
  lanes: List<Int> = each([0, 1], [0, 1, 2], [0, 1, 2, 3, 4, 5, 6, 7], [1, 2, 4, 64, 99])
  expect_even(pick_each(voice_port(lane_count: 100, lanes), numbered_flows(8000)), lanes)
}

// Returns the flows that a picker puts on one lane.
fn Picker.flows_on(self, lane: Int) -> List<List<u8>> {
  numbered_flows(16_000).filter(flow => @pick(voice, flow) == lane)
}

test "a lane's flows spread evenly over the others when it goes down" {
  var picker = voice_port()
  flows = picker.flows_on(3)
  picker.take_down(3)
  expect_even(flows.filter_map(flow => picker.pick(voice, flow)), [0, 1, 2, 4, 5, 6, 7])
}

test "flows that were aimed at one lane spread evenly if one bit of the key differs" {
  crafted = voice_port().flows_on(0)

  var key = copy key_a
  key[each(0..16)] ^= 0x80
  picker = voice_port(key: key)
  expect_even(crafted.filter_map(flow => picker.pick(voice, flow)), all_lanes(8))
}

// The expected lanes came from a separate implementation, in Python.
test "5-tuples get the same lanes in every release" {
  picker = voice_port()
  expect pick_each(picker, calls(40_000, 12, :v4)) == [6, 4, 6, 3, 2, 1, 6, 2, 3, 3, 5, 6]
  expect pick_each(picker, calls(40_000, 12, :v6)) == [7, 7, 6, 2, 2, 6, 3, 2, 1, 2, 0, 6]
}

fn refusal(key_bytes: [u8]) -> Text? {
  _ = Key.new(key_bytes) catch e { return "{e}" }
  none
}

test "a blank key is refused, and its size is checked first" {
  expect refusal([0x00; 16]) == "a key's 16 bytes can't all be the same"
  expect refusal([0xff; 16]) == "a key's 16 bytes can't all be the same"
  expect refusal([0xa5; 16]) == "a key's 16 bytes can't all be the same"
  expect refusal([0x00; 15]) == "a key has 16 bytes, not 15"
  expect refusal([0xff; 17]) == "a key has 16 bytes, not 17"
}

fn lanes_under_nearly_blank_key(fill: u8, at: Size, odd_byte: u8) -> List<Int> {
  var bytes = [fill; 16]
  bytes[at] = odd_byte
  pick_each(voice_port(key: bytes), eight_flows())
}

test "keys that are one byte away from blank give the lanes that they always did" {
  expect lanes_under_nearly_blank_key(0, at: 15, odd_byte: 1) == [6, 4, 1, 3, 6, 0, 1, 6]
  expect lanes_under_nearly_blank_key(0, at: 0, odd_byte: 1) == [2, 6, 1, 2, 4, 3, 5, 0]
  expect lanes_under_nearly_blank_key(0xff, at: 7, odd_byte: 0xfe) == [3, 1, 3, 5, 1, 7, 2, 3]
}

test "5-tuples that differ only in their source port spread evenly" {
  flows = calls(40_000, 8000, each(IpVersion.all))
  expect_even(pick_each(voice_port(), flows), all_lanes(8))
}

test "5-tuples that differ in just one byte spread evenly, whichever byte it is" {
  base = call(40_000, each(IpVersion.all))
  at = each(0..base.size)
  var flows = List.filled(256, base)
  for value in 0..256 { flows[value][at] = u8(value) }
  expect_even(pick_each(voice_port(lane_count: 2), flows), all_lanes(2))
}

test "a new key moves flows, and leaves a downed lane down and each class's lanes as they were" {
  var picker = voice_port(lanes: [5, 6, 7])
  picker.take_down(6)
  expect pick_each(picker, eight_flows()) == [7, 5, 5, 5, 7, 5, 5, 7]

  picker.set_key(Key.new(key_b))
  expect not picker.is_up(6)
  expect eight_flows().all(flow => picker.pick(best_effort, flow) is none)
  expect pick_each(picker, eight_flows()) == [7, 7, 5, 5, 7, 5, 7, 5]

  picker.bring_up(6)
  expect pick_each(picker, eight_flows()) == [7, 7, 6, 5, 6, 5, 6, 5]
}

test "a port's answers follow its own latest key, and not another port's" {
  key = Key.new(key_a)
  var first = Picker.new(key, 8), second = Picker.new(key, 8)
  first.set_allowed(voice, all_lanes(8))
  second.set_allowed(voice, all_lanes(8))
  original: List<Int> = [6, 4, 6, 3, 2, 1, 6, 2]
  expect pick_each(first, eight_flows()) == original
    and pick_each(second, eight_flows()) == original

  first.set_key(key)
  expect pick_each(first, eight_flows()) == original

  first.set_key(Key.new(key_b))
  expect pick_each(first, eight_flows()) == [2, 4, 6, 5, 2, 1, 1, 3]
  expect pick_each(second, eight_flows()) == original

  first.set_key(key)
  expect pick_each(first, eight_flows()) == original
}

test "a new key scatters the flows that were collected for one lane" {
  var picker = voice_port()
  flows = calls(0, 65_536)
  aimed = flows.filter(flow => picker.pick(voice, flow) == 3)
  expect aimed.size == 8293

  picker.set_key(Key.new(key_b))
  placed = pick_each(picker, aimed)
  counts = all_lanes(8).map(lane => placed.count(each => each == lane))
  expect counts == [1004, 1012, 1063, 1050, 1061, 1072, 1006, 1025]
}

test "a port with no lanes takes a new key, and still has no lane" {
  var picker = voice_port(lane_count: 0, lanes: [])
  picker.set_key(Key.new(key_b))
  expect not picker.has_lane(0)
  expect eight_flows().all(flow => picker.pick(voice, flow) is none)
}

test "a draining lane is passed over until one stop, however often it was started" {
  var picker = voice_port()
  picker.start_draining(6)
  picker.start_draining(6)
  expect picker.is_draining(6) and picker.is_usable(voice, 6)
  expect pick_each(picker, eight_flows()) == [0, 4, 4, 3, 2, 1, 3, 2]

  picker.stop_draining(6)
  picker.stop_draining(5)
  expect not picker.is_draining(6) and not picker.is_draining(5)
  expect pick_each(picker, eight_flows()) == [6, 4, 6, 3, 2, 1, 6, 2]
}

test "a class whose usable lanes are all draining chooses as if none were" {
  var picker = voice_port(lanes: [5, 6, 7])
  picker.start_draining(5)
  picker.start_draining(6)
  expect pick_each(picker, eight_flows()) == [7, 7, 7, 7, 7, 7, 7, 7]
  picker.take_down(7)
  expect pick_each(picker, eight_flows()) == [6, 5, 6, 5, 6, 6, 6, 5]
}

test "a drain outlasts a flap and a new key, and doesn't bring a lane up" {
  var picker = voice_port()
  picker.start_draining(6)
  picker.take_down(6)
  picker.bring_up(6)
  picker.set_key(Key.new(key_b))
  expect picker.is_draining(6) and picker.is_up(6)

  picker.take_down(7)
  picker.start_draining(7)
  picker.stop_draining(7)
  expect not picker.is_up(7)
}

test "a placed flow moves once when its lane goes down, and doesn't move back" {
  var picker = voice_port(room: 16)
  expect place_each(edit picker, eight_flows()) == all_with(:new, [6, 4, 6, 3, 2, 1, 6, 2])
  picker.take_down(6)
  picker.bring_up(6)
  expect place_each(edit picker, eight_flows()) == all_with(:kept, [6, 4, 6, 3, 2, 1, 6, 2])

  picker.take_down(6)
  expect picker.flow_count_on(6) == 3
  expect place_each(edit picker, eight_flows())
    == "moved 0, kept 4, moved 4, kept 3, kept 2, kept 1, moved 3, kept 2"

  picker.bring_up(6)
  expect place_each(edit picker, eight_flows()) == all_with(:kept, [0, 4, 4, 3, 2, 1, 3, 2])
  expect pick_each(picker, eight_flows()) == [6, 4, 6, 3, 2, 1, 6, 2]
  expect picker.flow_count_on(6) == 0 and picker.flow_count_on(4) == 2
}

test "a flow leaves a forbidden lane, and is still remembered while its class has none" {
  var picker = voice_port(lanes: [5, 6, 7], room: 16)
  picker.start_draining(5)
  picker.start_draining(6)
  expect pick_each(picker, eight_flows()) == [7, 7, 7, 7, 7, 7, 7, 7]
  picker.take_down(7)
  expect place_each(edit picker, eight_flows()) == all_with(:new, [6, 5, 6, 5, 6, 6, 6, 5])

  picker.start_draining(7)
  picker.stop_draining(7)
  expect not picker.is_up(7)
  picker.bring_up(7)
  expect place_each(edit picker, eight_flows()) == all_with(:kept, [6, 5, 6, 5, 6, 6, 6, 5])

  picker.set_allowed(voice, [6, 7])
  expect place_each(edit picker, eight_flows())
    == "kept 6, moved 7, kept 6, moved 7, kept 6, kept 6, kept 6, moved 7"

  picker.set_allowed(voice, [])
  for flow in eight_flows() { expect picker.place(voice, flow, 0) is none }
  expect picker.flow_count() == 8

  picker.set_allowed(voice, [5, 6, 7])
  expect place_each(edit picker, eight_flows()) == all_with(:kept, [6, 7, 6, 7, 6, 6, 6, 7])
}

test "a port that's made without room remembers nothing" {
  var picker = Picker.new(Key.new(key_a), lane_count: 8)
  picker.set_allowed(voice, all_lanes(8))
  expect place_each(edit picker, List.filled(3, call(40_000))) == all_with(:unremembered, [6, 6, 6])
  expect picker.flow_count() == 0
}

test "flows are told apart by class and size, and are remembered up to 40 bytes" {
  var picker = voice_port(room: 16)
  picker.set_allowed(best_effort, [0, 1])
  expect describe(picker.place(voice, call(40_000), 0)) == "new 6"
  expect describe(picker.place(best_effort, call(40_000), 0)) == "new 0"
  expect describe(picker.place(voice, call(40_000), 0)) == "kept 6"

  zeros = [0, 1, 40, 41].map(size => List.filled(size, u8(0)))
  expect place_each(edit picker, zeros) == "new 3, new 1, new 6, unremembered 5"
  expect place_each(edit picker, zeros) == "kept 3, kept 1, kept 6, unremembered 5"
  expect picker.flow_count() == 5
}

fn Picker.tally(edit self, flows: [List<u8>]) -> Map<Outcome, Int> {
  var tally = Map<Outcome, Int>()
  for flow in flows {
    placement = @place(voice, flow, 0) else panic("voice has a usable lane")
    tally.increment(placement.outcome)
  }

  tally
}

test "a full port's flows move at most once when a lane goes out and comes back" {
  var picker = voice_port(room: 65_536)
  flows = calls(0, 65_536)
  expect picker.tally(flows) == Map.of_pairs([(Outcome.new, 65_536)])
  expect picker.flow_count_on(3) == 8293

  picker.take_down(3)
  expect picker.tally(flows) == Map.of_pairs([(Outcome.moved, 8293), (Outcome.kept, 57_243)])

  picker.bring_up(3)
  expect picker.tally(flows) == Map.of_pairs([(Outcome.kept, 65_536)])
  counts = all_lanes(8).map(lane => Int(picker.flow_count_on(lane)))
  expect counts == [9438, 9392, 9254, 0, 9241, 9506, 9320, 9385]
}

test "a draining lane keeps its flows, gets no new ones, and empties as they're forgotten" {
  var picker = voice_port(room: 16)
  _ = place_each(edit picker, eight_flows())
  picker.start_draining(6)
  expect place_each(edit picker, eight_flows()) == all_with(:kept, [6, 4, 6, 3, 2, 1, 6, 2])
  expect pick_each(picker, eight_flows()) == [0, 4, 4, 3, 2, 1, 3, 2]
  expect place_each(edit picker, calls(40_008, 8)) == all_with(:new, [3, 3, 5, 1, 1, 1, 1, 0])

  picker.take_down(6)
  picker.bring_up(6)
  expect picker.is_draining(6) and picker.flow_count_on(6) == 3

  for source_port in [40_000, 40_002, 40_006] { expect picker.forget(voice, call(source_port)) }
  expect picker.flow_count_on(6) == 0 and picker.flow_count() == 13
  expect place_each(edit picker, [call(40_000)]) == "new 0"

  expect picker.start_draining(8) fails NoSuchLane { lane: 8 }
  expect picker.forget_lane(8) fails NoSuchLane { lane: 8 }
}

test "a full port pushes no flow out, and has room again once one is forgotten" {
  var picker = voice_port(room: 3)
  expect place_each(edit picker, calls(40_000, 4)) == "new 6, new 4, new 6, unremembered 3"
  picker.take_down(6)
  expect place_each(edit picker, calls(40_000, 4)) == "moved 0, kept 4, moved 4, unremembered 3"

  expect picker.forget(voice, call(40_001))
  expect not picker.forget(voice, call(40_001))
  expect place_each(edit picker, [call(40_003), call(40_001)]) == "new 3, unremembered 4"
}

test "flows are forgotten by their latest time, and not by their last" {
  var picker = voice_port(room: 16)
  for (source_port, time) in [(40_000, 10), (40_001, 20), (40_002, 30), (40_001, 5)] {
    _ = picker.place(voice, call(source_port), time)
  }

  expect picker.forget_before(20) == 1
  expect picker.forget_before(21) == 1
  answers = calls(40_000, 3).map(flow => describe(picker.place(voice, flow, 40)))
  expect answers.join(", ") == "new 6, new 4, kept 6"
}

test "a clock that wraps looks like a late packet, so the flow keeps its larger time" {
  var picker = voice_port(room: 16)
  for time in [4_294_967_295, 5] { _ = picker.place(voice, call(40_000), time) }
  expect picker.forget_before(1_000_000) == 0
  expect picker.forget_before(4_294_967_296) == 1
}

test "a time may be any number, and doesn't advance while the class has no lane" {
  var picker = voice_port(room: 16)
  _ = picker.place(voice, "first", Int.min_value())
  _ = picker.place(voice, "last", Int.max_value())
  picker.set_allowed(voice, [])
  expect picker.place(voice, "first", Int.max_value()) is none

  expect picker.forget_before(Int.min_value()) == 0
  expect picker.forget_before(Int.max_value()) == 1
  expect picker.forget(voice, "last")
}

test "forgetting a flow that's too long doesn't forget the one that it starts with" {
  var picker = voice_port(room: 16)
  _ = picker.place(voice, [7; 40], 0)
  expect not picker.forget(voice, [7; 41]) and picker.flow_count() == 1
}

test "a new key moves no remembered flow until its lane's flows are forgotten" {
  var picker = voice_port(room: 16)
  _ = place_each(edit picker, eight_flows())
  picker.set_key(Key.new(key_b))
  expect place_each(edit picker, eight_flows()) == all_with(:kept, [6, 4, 6, 3, 2, 1, 6, 2])

  expect picker.forget_lane(6) == 3
  expect place_each(edit picker, eight_flows())
    == "new 2, kept 4, new 6, kept 3, kept 2, kept 1, new 1, kept 2"
}

test "restored flows are counted and kept, whichever lanes the key would choose" {
  var picker = voice_port(room: 16)
  lanes: List<Int> = [0, 4, 4, 3, 2, 1, 3, 2]
  for i, flow in eight_flows() { expect picker.restore(voice, flow, lanes[i], time: 0) }
  expect picker.flow_count() == 8 and picker.flow_count_on(4) == 2 and picker.flow_count_on(6) == 0
  expect place_each(edit picker, eight_flows()) == all_with(:kept, lanes)
  expect pick_each(picker, eight_flows()) == [6, 4, 6, 3, 2, 1, 6, 2]
}

test "a flow is restored on a draining lane, which goes on draining" {
  var picker = voice_port(room: 16)
  picker.start_draining(6)
  expect picker.restore(voice, call(40_000), lane: 6, time: 0)
  expect place_each(edit picker, [call(40_000), call(40_002)]) == "kept 6, new 4"
  expect picker.flow_count_on(6) == 1 and picker.is_draining(6)
}

test "flows are restored before the settings are loaded, and judged when they're placed" {
  var picker = voice_port(lanes: [], room: 16)
  picker.take_down(2)
  for (source_port, lane) in [(40_000, 5), (40_001, 7), (40_003, 2)] {
    expect picker.restore(voice, call(source_port), lane, time: 0)
  }

  expect picker.place(voice, call(40_000), 0) is none
  expect picker.flow_count() == 3

  picker.set_allowed(voice, all_lanes(7))
  expect place_each(edit picker, [call(40_000), call(40_001), call(40_003)])
    == "kept 5, moved 4, moved 3"
}

test "a full port restores no new flow until one is forgotten" {
  var picker = voice_port(room: 2)
  expect calls(40_000, 3).map(flow => picker.restore(voice, flow, 7, 0)) == [true, true, false]
  expect place_each(edit picker, [call(40_002)]) == "unremembered 6"
  expect picker.restore(voice, call(40_002), lane: 8, time: 0) fails NoSuchLane { lane: 8 }

  expect picker.forget(voice, call(40_000))
  expect picker.restore(voice, call(40_002), lane: 7, time: 0)
  expect place_each(edit picker, [call(40_002)]) == "kept 7"
}

test "a port that's made without room restores nothing" {
  var picker = Picker.new(Key.new(key_a), lane_count: 8)
  picker.set_allowed(voice, all_lanes(8))
  expect not picker.restore(voice, call(40_000), lane: 7, time: 0)
}

fn Picker.refusal_to_restore(edit self, flow: [u8], lane: Int) -> Text? {
  _ = @restore(voice, flow, lane, time: 0) catch e { return "{e}" }
  none
}

test "restoring checks the lane first, and takes flows of up to 40 bytes" {
  var picker = voice_port(room: 16)
  expect picker.refusal_to_restore(call(40_000), lane: 8) == "the port has no lane 8"
  expect picker.refusal_to_restore(call(40_000), lane: -1) == "the port has no lane -1"
  expect picker.refusal_to_restore([0; 41], lane: 8) == "the port has no lane 8"
  expect not picker.restore(voice, [0; 41], lane: 0, time: 0)
  expect picker.restore(voice, [0; 40], lane: 0, time: 0)
  expect picker.restore(voice, [], lane: 0, time: 0)
  expect picker.flow_count_on(0) == 2 and picker.flow_count() == 2
}

test "a restored flow has its time, outlasts a new key, and is forgotten with its lane" {
  var picker = voice_port(room: 16)
  expect picker.restore(voice, call(40_000), lane: 7, time: 10)
  expect picker.restore(voice, call(40_001), lane: 7, time: 20)
  expect picker.forget_before(20) == 1

  picker.set_key(Key.new(key_b))
  expect place_each(edit picker, [call(40_001)]) == "kept 7"
  expect picker.forget_lane(7) == 1
  expect place_each(edit picker, [call(40_001)]) == "new 4"
}

test "a flow is restored only in its own class" {
  var picker = voice_port(room: 16)
  picker.set_allowed(best_effort, [0, 1])
  expect picker.restore(best_effort, call(40_000), lane: 1, time: 0)
  expect describe(picker.place(voice, call(40_000), 0)) == "new 6"
  expect describe(picker.place(best_effort, call(40_000), 0)) == "kept 1"
}

test "a flow that's placed before its turn isn't restored on another lane until it's forgotten" {
  var picker = voice_port(room: 16)
  expect describe(picker.place(voice, call(40_000), 20)) == "new 6"
  if each(false, true) { picker.take_down(6) }
  expect not picker.restore(voice, call(40_000), lane: 0, time: 10)
  expect picker.flow_count_on(0) == 0 and picker.forget_before(20) == 0

  picker.bring_up(6)
  expect place_each(edit picker, [call(40_000)]) == "kept 6"

  expect picker.forget(voice, call(40_000))
  expect picker.restore(voice, call(40_000), lane: 0, time: 10)
  expect place_each(edit picker, [call(40_000)]) == "kept 0"
}

test "a flow that's restored on its own lane is counted once, and keeps the later time" {
  var picker = voice_port(room: 16)
  expect describe(picker.place(voice, call(40_000), 20)) == "new 6"
  (time, later) = each((Int.min_value(), 20), (10, 20), (20, 20), (30, 30))
  expect picker.restore(voice, call(40_000), lane: 6, time)
  expect picker.flow_count() == 1 and picker.flow_count_on(6) == 1
  expect picker.forget_before(later) == 0
  expect picker.forget_before(later + 1) == 1
}

test "a full port keeps the later time of a flow that's restored again" {
  var picker = voice_port(room: 1)
  expect picker.restore(voice, call(40_000), lane: 7, time: 20)
  expect picker.restore(voice, call(40_000), lane: 7, time: 10)
  expect picker.forget_before(20) == 0
  expect place_each(edit picker, [call(40_000)]) == "kept 7"
}

test "a live flow that's restored with a stale time isn't forgotten as idle" {
  var picker = voice_port(room: 16)
  picker.take_down(6)
  expect describe(picker.place(voice, call(40_000), 100)) == "new 0"
  picker.bring_up(6)
  expect picker.restore(voice, call(40_000), lane: 0, time: 5)
  expect picker.forget_before(100) == 0
  expect describe(picker.place(voice, call(40_000), 0)) == "kept 0"
  expect picker.forget_before(101) == 1
}

test "a full port restores a flow that it remembers on that lane, and no other" {
  var picker = voice_port(room: 1)
  expect picker.restore(voice, call(40_000), lane: 7, time: 10)
  expect picker.restore(voice, call(40_000), lane: 7, time: 100)
  expect picker.flow_count() == 1 and picker.flow_count_on(7) == 1
  expect not picker.restore(voice, call(40_001), lane: 7, time: 100)
  expect picker.refusal_to_restore(call(40_000), lane: 8) == "the port has no lane 8"
  expect picker.forget_before(100) == 0
  expect place_each(edit picker, [call(40_000)]) == "kept 7"
}

test "a flow is restored again on a lane that's down and draining, and moves when it's placed" {
  var picker = voice_port(room: 1)
  expect picker.restore(voice, call(40_000), lane: 2, time: 10)
  picker.take_down(2)
  picker.start_draining(2)
  expect picker.restore(voice, call(40_000), lane: 2, time: 20)
  expect picker.forget_before(20) == 0
  expect place_each(edit picker, [call(40_000)]) == "moved 6"
}

test "a flow that isn't restored on another lane doesn't get the later time either" {
  var picker = voice_port(room: 16)
  expect describe(picker.place(voice, call(40_000), 10)) == "new 6"
  expect not picker.restore(voice, call(40_000), lane: 0, time: 100)
  picker.take_down(6)
  expect not picker.restore(voice, call(40_000), lane: 0, time: 100)
  expect picker.flow_count_on(6) == 1
  expect picker.forget_before(50) == 1
  expect picker.restore(voice, call(40_000), lane: 0, time: 100)
}
