// Times one choice of a lane, for flows the size of IPv4's and IPv6's 5-tuples. Then times
// placing, restoring and forgetting IPv4 flows on full ports of several sizes.

import lanepicker { Key, Picker }
import extra/timing

fn time_picking(key: Key) {
  // There are too many flows for the processor to learn which lane wins for each.
  ipv4 = timing.inputs(List.filled_by(20_000, _ => Random.bytes(13)))
  ipv6 = timing.inputs(List.filled_by(20_000, _ => Random.bytes(37)))
  report = timing.run((edit bench) => {
    for lane_count in [2, 8, 64] {
      var picker = Picker.new(key, lane_count)
      picker.set_allowed(0, List.filled_by(lane_count, lane => lane))
      bench.time("IPv4, {lane_count} lanes", ipv4, flow => picker.pick(0, flow))
      bench.time("IPv6, {lane_count} lanes", ipv6, flow => picker.pick(0, flow))
    }
  })

  Console.print(report.text())
}

// The flows come in a random order, as packets do. There are few rounds, so that each is long
// enough to fill the processor's caches.
fn time_placing(key: Key, room: Size) {
  var picker = Picker.new(key, lane_count: 8, room)
  picker.set_allowed(0, List.filled_by(8, lane => lane))
  flows = List.filled_by(room, _ => Random.bytes(13))
  for flow in flows { _ = picker.place(0, flow, 0) }

  known = timing.inputs(List.filled_by(max(room, 20_000), _ => flows[Random.below(room)]))
  strangers = timing.inputs(List.filled_by(max(room, 20_000), _ => Random.bytes(13)))
  report = timing.run(timing.Options { time_per_case: 2s, rounds: 10 }, (edit bench) => {
    bench.time("kept, room for {room}", known, flow => picker.place(0, flow, 1))
    bench.time("unremembered", strangers, flow => picker.place(0, flow, 1))
    bench.time("forgotten, then new", known, flow => {
      picker.forget(0, flow)
      picker.place(0, flow, 1)
    })

    bench.time("forgotten, then restored", known, flow => {
      picker.forget(0, flow)
      picker.restore(0, flow, lane: Int(flow[0] % 8), time: 1) catch _ {
        panic("there are 8 lanes")
      }
    })
  })

  Console.print(report.text())
}

fn main() {
  key = Key.new(Random.bytes(16))
  time_picking(key)
  for room in [1024, 65_536, 1_048_576] { time_placing(key, room) }
}
