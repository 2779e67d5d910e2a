// Flows spread evenly over the lanes.

import lanepicker { Picker }
import ./helpers {
  IpVersion, all_lanes, call, calls, key_a, numbered_flows, pick_each, voice, voice_port,
}

// Each lane's count has to be within four standard deviations of an equal share. The inputs are
// fixed, so this can't fail by chance from one run to the next.
fn expect_even(placed: [Int], lanes: [Int]) {
  expect placed.size >= 100 * lanes.size
  chance = 1.0 / F64(lanes.size)
  share = F64(placed.size) * chance
  deviation = (share * (1.0 - chance)).sqrt()
  for lane in lanes {
    expect (F64(placed.count(each => each == lane)) - share).abs() <= 4.0 * deviation
  }
}

// Returns the flows that a picker puts on one lane.
fn Picker.flows_on(self, lane: Int) -> List<List<u8>> {
  numbered_flows(16_000).filter(flow => @pick(voice, flow) == lane)
}

test "flows spread evenly, however the lanes are numbered" {
  lanes: List<Int> = each([0, 1], [0, 1, 2], [0, 1, 2, 3, 4, 5, 6, 7], [1, 2, 4, 64, 99])
  expect_even(pick_each(voice_port(lane_count: 100, lanes), numbered_flows(8000)), lanes)
}

test "5-tuples that differ only in their source port spread evenly" {
  flows = calls(40_000, 8000, each(IpVersion.all))
  expect_even(pick_each(voice_port(), flows), all_lanes(8))
}

test "5-tuples that differ in just one byte spread evenly, whichever byte it is" {
  base = call(40_000, each(IpVersion.all))
  at = each(0..base.size)
  var flows = List.filled(256, base)
  for value in 0..256 { flows[value][at] = u8(value) }
  expect_even(pick_each(voice_port(lane_count: 2), flows), all_lanes(2))
}

test "a lane's flows spread evenly over the others when it goes down" {
  var picker = voice_port()
  flows = picker.flows_on(3)
  picker.take_down(3)
  expect_even(flows.filter_map(flow => picker.pick(voice, flow)), [0, 1, 2, 4, 5, 6, 7])
}

test "flows that were aimed at one lane spread evenly if one bit of the key differs" {
  crafted = voice_port().flows_on(0)

  var key = copy key_a
  key[each(0..16)] ^= 0x80
  picker = voice_port(key: key)
  expect_even(crafted.filter_map(flow => picker.pick(voice, flow)), all_lanes(8))
}
