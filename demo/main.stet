// An operator takes a port's voice lanes out one at a time, and then puts them back.

import lanepicker { Dscp, Key, Picker }

const voice: Dscp = 46
const call_count = 12

// Packs the 5-tuple of a UDP flow from 192.0.2.1 to port 5004 of 198.51.100.7, without the heap.
fn call_flow(source_port: u16) -> [u8; 13] {
  [high, low] = source_port.be_bytes()
  [192, 0, 2, 1, 198, 51, 100, 7, 17, high, low, 0x13, 0x8c]
}

fn print_lanes(picker: Picker, title: Str) {
  var line = title.pad_end(14)
  for call in 0..call_count {
    match picker.pick(voice, call_flow(u16(40_000 + call))) {
      some(lane) => line.add(" {lane}")
      none => line.add(" -")
    }
  }

  Console.print(line)
}

fn main() {
  // Real firmware makes these bytes once and stores them, so that a restart moves no flows.
  var picker = Picker.new(Key.new(Random.bytes(16)), lane_count: 8)
  voice_lanes = [5, 6, 7]
  picker.set_allowed(voice, voice_lanes)

  Console.print("The lanes of {call_count} calls, where - means that there's no usable lane:")
  print_lanes(picker, "all up")
  for lane in voice_lanes {
    picker.take_down(lane)
    print_lanes(picker, "lane {lane} down")
  }

  for lane in voice_lanes { picker.bring_up(lane) }
  print_lanes(picker, "all up again")
}
