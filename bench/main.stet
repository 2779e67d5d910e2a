// Times one choice of a lane, for flows the size of IPv4's and IPv6's 5-tuples.

import lanepicker { Key, Picker }
import extra/timing

fn main() {
  key = Key.new(Random.bytes(16))

  // There are too many flows for the processor to learn which lane wins for each.
  ipv4 = timing.inputs(List.filled_by(20_000, _ => Random.bytes(13)))
  ipv6 = timing.inputs(List.filled_by(20_000, _ => Random.bytes(37)))
  report = timing.run((edit bench) => {
    for lane_count in [2, 8, 64] {
      var picker = Picker.new(key, lane_count)
      picker.set_allowed(0, List.filled_by(lane_count, lane => lane))
      bench.time("IPv4, {lane_count} lanes", ipv4, flow => picker.pick(0, flow))
      bench.time("IPv6, {lane_count} lanes", ipv6, flow => picker.pick(0, flow))
    }
  })

  Console.print(report.text())
}
