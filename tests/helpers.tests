// The keys, ports and flows that this folder's tests share.

import lanepicker { Dscp, Key, Outcome, Picker, Placement }

pub const voice: Dscp = 46
pub const best_effort: Dscp = 0

pub const key_a: List<u8> = List.filled_by(16, i => u8(i))
pub const key_b: List<u8> = List.filled_by(16, i => u8(16 + i))

pub fn all_lanes(count: Size) -> List<Int> { List.filled_by(count, lane => lane) }

// Returns a new port on which voice may use `lanes`, or every lane if that's left out.
pub fn voice_port(
  lane_count: Size = 8,
  lanes: List<Int>? = none,
  room: Size = 0,
  key: [u8] = key_a,
) -> Picker {
  var picker = Picker.new(Key.new(key), lane_count, room)
  picker.set_allowed(voice, lanes else all_lanes(lane_count))
  picker
}

pub type IpVersion = v4 | v6

// Packs the addresses, the protocol and the ports of a UDP flow, in 13 or 37 bytes.
pub fn call(source_port: Int, version: IpVersion = :v4) -> List<u8> {
  var flow: List<u8> = match version {
    :v4 => [192, 0, 2, 1, 198, 51, 100, 7]
    :v6 => concat([ipv6_address(1), ipv6_address(2)])
  }

  flow.push(17)
  flow.put_be16(u16(source_port))
  flow.put_be16(5004)
  flow
}

// Returns 2001:db8::host.
fn ipv6_address(host: u8) -> List<u8> {
  [0x20, 1, 0x0d, 0xb8, 0, 0, 0, 0, 0, 0, 0, 0, 0, 0, 0, host]
}

pub fn calls(first_port: Int, count: Size, version: IpVersion = :v4) -> List<List<u8>> {
  List.filled_by(count, i => call(first_port + i, version))
}

pub fn eight_flows() -> List<List<u8>> { calls(40_000, 8) }

// Returns flows that are text, and not 5-tuples.
pub fn numbered_flows(count: Size) -> List<List<u8>> {
  List.filled_by(count, i => "flow {i}".into_bytes())
}

pub fn pick_each(picker: Picker, flows: [List<u8>]) -> List<Int> {
  flows.map(flow => picker.pick(voice, flow) else panic("voice has a usable lane"))
}

// Places flows at time 0, and describes the answers as in "new 6, kept 4".
pub fn place_each(edit picker: Picker, flows: [List<u8>]) -> Text {
  flows.map(flow => describe(picker.place(voice, flow, 0))).join(", ")
}

// Returns how many flows each of a port's eight lanes has.
pub fn lane_counts(picker: Picker) -> List<Int> {
  all_lanes(8).map(lane => Int(picker.flow_count_on(lane)))
}

pub fn describe(answer: Placement?) -> Text {
  if answer is some(placement) { "{placement.outcome.name} {placement.lane}" } else { "no lane" }
}

pub fn all_with(outcome: Outcome, lanes: [Int]) -> Text {
  lanes.map(lane => describe(Placement { lane, outcome })).join(", ")
}
