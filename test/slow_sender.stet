// A sender who has no key times bursts of packets, and fills the room with its slowest flows. It
// starts with a room full of ordinary flows, and then repeats these steps:
// 1. It times a burst from each of many untried flows, and keeps a shortlist of the slowest.
// 2. It times those five times more with longer bursts, and chooses those that stay slowest.
// 3. It lets as many ordinary flows go idle, and sends the chosen ones in their place.
//
// Each round chooses half as many flows as it already has. An index whose slow flows slow each
// other down would let it raise their cost in step with the room. No jitter is added to the
// timings, which only helps the sender.

import lanepicker { Key, Picker, Placement }

const voice = 46

data Timed { number: Int, time: Duration }

// Returns an IPv4 5-tuple.
fn flow_of(number: Int) -> [u8; 13] {
  var flow: [u8; 13] = [0, 0, 0, 0, 0, 0, 0, 0, 17, 0x9c, 0x40, 0x13, 0x8c]
  flow[..8].copy_from(u64(number).be_bytes())
  flow
}

fn send(edit picker: Picker, number: Int, time: Int) -> Placement {
  picker.place(voice, flow_of(number), time) else panic("flow {number} has no lane")
}

fn time_burst(edit picker: Picker, number: Int, packets: Int) -> Duration {
  start = Clock.monotonic()
  for _ in 0..packets { _ = send(edit picker, number, 0) }
  Clock.monotonic() - start
}

fn keep_slowest(edit flows: List<Timed>, count: Size) {
  flows.sort_with((a, b) => a.time > b.time)
  flows.truncate(count)
}

// Returns the slowest `wanted` of the flows that are numbered from `first` up to `end`.
fn find_slowest(
  edit picker: Picker,
  first: Int,
  end: Int,
  packets: Int,
  wanted: Size,
) -> List<Timed> {
  shortlist_size = 8 * wanted + 64
  var slow = List<Timed>(), bar = 0s
  for number in first..end {
    time = time_burst(edit picker, number, packets)
    if time <= bar { continue }
    slow.push(Timed { number, time: min(time, time_burst(edit picker, number, packets)) })
    if slow.size == 2 * shortlist_size {
      keep_slowest(edit slow, shortlist_size)
      bar = slow[shortlist_size - 1].time
    }
  }

  keep_slowest(edit slow, shortlist_size)
  for edit flow in slow {
    flow.time = time_burst(edit picker, flow.number, 8 * packets)
    for _ in 1..5 {
      flow.time = min(flow.time, time_burst(edit picker, flow.number, 8 * packets))
    }
  }

  keep_slowest(edit slow, wanted)
  slow
}

data Sent { number: Int, lane: Int }

fn send_new(edit picker: Picker, number: Int, time: Int) -> Sent {
  placement = send(edit picker, number, time)
  if placement.outcome != :new { panic("flow {number} is {placement.outcome.name}") }
  Sent { number, lane: placement.lane }
}

fn time_keeping(edit picker: Picker, flows: [Sent]) -> Duration {
  start = Clock.monotonic()
  for flow in flows {
    if send(edit picker, flow.number, 0) != Placement { lane: flow.lane, outcome: :kept } {
      panic("flow {flow.number} wasn't kept on its lane")
    }
  }

  Clock.monotonic() - start
}

fn check_room(room: Size) {
  var picker = Picker.new(Key.new(Random.bytes(16)), lane_count: 8, room)
  picker.set_allowed(voice, List.filled_by(8, lane => lane))

  // Each ordinary flow's time is its number, so they go idle in that order.
  ordinary = List.filled_by(room, number => send_new(edit picker, number, time: number))
  var unharmed = copy picker

  var chosen = List<Sent>(), untried: Int = room
  while chosen.size < room {
    wanted = min(max(1, chosen.size / 2), room - chosen.size)
    end = untried + 2 * room * (wanted + 1)
    slowest = find_slowest(edit picker, untried, end, packets: 1000 / (chosen.size + 4) + 1, wanted)
    untried = end
    picker.forget_before(chosen.size + wanted)
    for flow in slowest { chosen.push(send_new(edit picker, flow.number, time: room)) }
  }

  // The two take turns, and each one's best time counts, so that a busy machine can't decide this.
  var before = 1h, after = 1h
  for _ in 0..100 {
    before = min(before, time_keeping(edit unharmed, ordinary))
    after = min(after, time_keeping(edit picker, chosen))
  }

  Console.print("room for {room}: ordinary flows take {before}, and the sender's {after}")
  if after > before * 4 { panic("the sender slowed the port") }
}

fn main() {
  check_room(1024)
  check_room(4096)
}
