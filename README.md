# lanepicker
This package is for switch firmware that has to choose one of a port's transmit queues, or *lanes*, for each flow. It spreads flows evenly over the lanes that their DSCP class allows. The choice is made under a secret key, so a sender can't work out which flows will share a lane. Taking a lane out moves only the flows that were on it, and choosing a lane never allocates memory.

## Choosing a lane
Add the package to your project with `stet add path/to/this/folder net/lanepicker`. Then make a port, say which lanes each class may use, and call `pick` for each flow:

```stet
import net/lanepicker { Dscp, Key, Picker }

const voice: Dscp = 46

fn main() {
  // Store these bytes secretly and use them again, if flows should keep their lanes after a restart.
  // A Key can't give them back to Stet code.
  key_bytes = Random.bytes(16)
  var picker = Picker.new(Key.new(key_bytes), lane_count: 8)
  picker.set_allowed(voice, [5, 6, 7])
  picker.take_down(6)

  // The addresses, the protocol and the ports.
  flow: [u8; 13] = [192, 0, 2, 1, 198, 51, 100, 7, 17, 0x9c, 0x40, 0x13, 0x8c]
  match picker.pick(voice, flow) {
    some(lane) => Console.print("send it on lane {lane}")  // 5 or 7
    none => Console.print("voice has no usable lane")
  }
}
```

A flow is any bytes that are the same in all of its packets. The package doesn't parse packets. Give each port its own key, made from 16 random bytes.

`pick` remembers nothing. When a lane comes back, it gets its share of the flows again, including ones that began while it was down.

## Keeping flows on their lanes
To keep a running flow where it is, make the port with *room* for some flows, and call `place` instead of `pick`, for every packet if you like. This example also drains a lane, which keeps new flows off it while the remembered ones finish:

```stet
import net/lanepicker { Dscp, Key, Picker }

const voice: Dscp = 46

fn send(edit picker: Picker, flow: [u8], time: Int) -> Int {
  placement = picker.place(voice, flow, time) else panic("this example leaves voice a lane")
  Console.print("lane {placement.lane}, {placement.outcome.name}")
  placement.lane
}

fn main() {
  var picker = Picker.new(Key.new(Random.bytes(16)), lane_count: 8, room: 65_536)
  picker.set_allowed(voice, [5, 6, 7])
  lane = send(edit picker, "first call", time: 0)

  picker.start_draining(lane)
  _ = send(edit picker, "first call", time: 10)  // It's kept on the draining lane.
  _ = send(edit picker, "second call", time: 60)  // It's new, on another lane.

  // Forget the flows that have gone quiet, until the lane has none.
  picker.forget_before(30)
  if picker.flow_count_on(lane) == 0 {
    picker.take_down(lane)

    // After the maintenance, the lane takes new flows again. The second call stays where it is.
    picker.bring_up(lane)
    picker.stop_draining(lane)
  }
}
```

`place` answers with a lane and one of four outcomes. Two flows are the same only if their class and all their bytes are.

| Outcome | The flow | Its lane |
|-|-|-|
| `:kept` | is remembered on a usable lane, which is one that's allowed and up. | That lane |
| `:moved` | was remembered on a lane that's now down or forbidden. | `pick`'s, where it's now remembered |
| `:new` | wasn't remembered. | `pick`'s, where it's now remembered |
| `:unremembered` | can't be remembered, since the room is full or it's over 40 bytes. | `pick`'s, which may differ next time |

Nothing is pushed out and nothing expires, so call `forget` when a flow ends and `forget_before` now and then. Otherwise the room fills, and later flows are unremembered.

A flow's time is the latest that it was given. Times may be in any unit, but the clock mustn't wrap or be set back, or flows won't look idle and will keep their room. Use a 64-bit monotonic clock, such as the nanoseconds since boot, and not a 32-bit tick counter or the time of day.

## The calls
| Call | What it does |
|-|-|
| `Key.new(bytes)` | Seals a key. It fails with `WrongKeySize` unless there are 16 bytes, and then with `BlankKey` if they're all the same. |
| `Picker.new(key, lane_count, room)` | Makes a port whose lanes are numbered from 0. All are up, and no class may use any yet. It can remember `room` flows, or none if that's left out. |
| `set_allowed(dscp, lanes)` | Replaces the lanes that a class may use. |
| `take_down(lane)`, `bring_up(lane)` | Take a lane out for every class, and put it back. |
| `start_draining(lane)`, `stop_draining(lane)` | Start and end a drain. |
| `set_key(key)` | Gives the port a new key, and keeps its settings and its remembered flows. |
| `pick(dscp, flow)` | Returns the flow's lane, or none if the class has no usable one. |
| `place(dscp, flow, time)` | Returns the flow's `lane` and an `outcome`, and remembers the flow. It returns none, and changes nothing, if the class has no usable lane. |
| `restore(dscp, flow, lane, time)` | Remembers a flow on that lane, and returns whether it did. |
| `forget(dscp, flow)` | Forgets a flow, and returns whether it was remembered. |
| `forget_before(time)`, `forget_lane(lane)` | Forget every flow whose time is earlier, or that's on the lane, and return how many. |
| `flow_count()`, `flow_count_on(lane)` | Count the remembered flows, in all or on one lane. |
| `has_lane(lane)`, `is_up(lane)`, `is_draining(lane)`, `allows(dscp, lane)`, `is_usable(dscp, lane)` | Read the settings. |

A change that names a lane the port doesn't have fails with `NoSuchLane`, and changes nothing. A `Dscp` outside 0 to 63 panics, so use `Int(tos >> 2)` for a header's byte, and `Dscp.of(n)` for a number that an operator typed. A negative lane count or room panics too, and only memory limits a large one, so check one that comes from outside.

## Running a port
### Maintenance
A flow is judged only when it's placed, so one that sends nothing while its lane is down is still there when the lane comes back.

A draining lane is still usable. If all of a class's usable lanes are draining, the class chooses among them as if none were. So an outage of its other lanes can refill a draining lane, and a count of 0 is true only when it's read.

Only `stop_draining` ends a drain. If a long flow is holding one up, take the lane down, which moves each flow when it's next placed. Unremembered flows aren't counted, and leave a lane as soon as its drain starts.

### Restarting
A new port remembers nothing, and its lanes all start up and not draining. So store the key and which lanes were down or draining. After a restart, reload those, read the running flows back from the hardware, and restore them, a few at a time if you like:

```stet
import net/lanepicker { Dscp, Key, Picker }

data Running { dscp: Dscp, flow: List<u8>, lane: Int }

// A bad record is reported, and the rest are still loaded.
fn restart(stored_key: [u8], down: [Int], draining: [Int], read_back: [Running], now: Int)
    -> Picker {
  var picker = Picker.new(Key.new(stored_key), lane_count: 8, room: 65_536)
  for lane in down {
    picker.take_down(lane) catch e { Console.print("a lane wasn't taken down: {e}") }
  }

  for lane in draining {
    picker.start_draining(lane) catch e { Console.print("a lane wasn't drained: {e}") }
  }

  for running in read_back {
    was_restored = picker.restore(running.dscp, running.flow, running.lane, time: now) catch e {
      Console.print("a flow wasn't restored: {e}")
      continue
    }

    if not was_restored { Console.print("a flow on lane {running.lane} may move") }
  }

  picker.set_allowed(46, [5, 6, 7])
  picker
}

fn main() {
  // Real firmware reads these from its storage and its hardware.
  stored_key = Random.bytes(16)
  read_back = [
    Running { dscp: 46, flow: "a good record".bytes, lane: 5 },
    Running { dscp: 46, flow: "a bad record".bytes, lane: 8 },
  ]

  picker = restart(stored_key, down: [6], draining: [7], read_back, now: 0)
  Console.print("flows on lane 5: {picker.flow_count_on(5)}")
}
```

Finish loading the settings before you place any flow. A flow may be restored on a lane that's draining, down or not yet allowed, but placing it moves it if that lane isn't usable. If your clock starts again at a restart, restore flows with its present time.

`restore` returns false, and changes nothing, if the flow is new and the room is full, if it's over 40 bytes, or if it's already remembered on another lane. That last happens when a flow is placed before it's restored, and to move it anyway you `forget` it first. A flow that's already remembered on the same lane is restored even in a full room, and keeps the later of its two times.

### Looking after the key
A blank key is refused because storage that was never written reads as all 0x00 or all 0xff. That's the only check of a key's quality.

The key is hidden only from Stet code. It's in the port's memory in the clear, and is never wiped, so the wrapping firmware, a debugger or a crash dump can still have it. Protect a dump as you would the stored key, and give the port a new key if one gets out.

The key can't stop an attacker who sees which lane each flow took, and keeps only those that landed together. Those flows land together on every port with the same key and lanes. To scatter them, call `set_key` with a new random key, and store it in place of the old one. Remembered flows stay where they are, so then call `forget_lane` on the lane that they were aimed at. This cure moves honest flows too. On eight lanes, about seven in eight of that lane's flows get another, as do seven in eight of all the flows that aren't remembered.

### Calling it from C or Python
The package exports nothing, so another language needs a small wrapper in Stet, whose `export fn`s make these calls. A wrapper for Python has to catch a key's refusals, since an export that fails with `WrongKeySize` or `BlankKey` doesn't build for Python.

## What's proved
These hold for every key, flow and port.

About choosing a lane:
- The lane that `pick` or `place` gives is one that the class allows and that is up. The answer is none only if there's no such lane.
- `pick`'s lane is the one that "How a lane is chosen" describes. It depends only on the key, the flow, the usable lanes and which of those are draining.
- Taking a lane down, or starting to drain it, changes `pick`'s answer only for the flows that were on it. Bringing a lane up moves flows only onto it, and taking it from up to down and back leaves every answer as it was.
- Changing a class's lanes changes `pick`'s answer only from a lane that was removed or to one that was added, and for no other class.

About keys and settings:
- A key is refused exactly when it doesn't have 16 bytes, or they're all the same. No port ever has such a key.
- Changing a setting does what was asked, and alters no other setting and no remembered flow.
- Changing the key is never refused, and alters no setting and no remembered flow. `pick` then answers as a new port with that key and those settings would.
- Changing a setting, `restore` and `forget_lane` fail exactly when they're given a lane that the port doesn't have. The failure names the first such lane, and nothing changes.

About remembered flows:
- `place` gives the outcome and the lane in the table of outcomes, so room for N holds any N flows of up to 40 bytes. It remembers the lane that it gave, unless its answer is none or unremembered, and then nothing changes.
- `restore` returns false in just the three cases that "Restarting" gives, and then changes nothing. It never moves or forgets a remembered flow. A restored flow is kept on its lane, when it's next placed, exactly if that lane is usable.
- A flow that's placed or restored keeps the later of its old and new times, and no call sets a remembered flow's time back.
- Placing, restoring or forgetting one flow alters no setting and no other flow.
- Each way of forgetting forgets exactly the flows that it names, and its answer is right. The counts are exact, and no flow is remembered twice.

About work, memory and panics:
- Finding, adding or removing a flow in the port's index takes at most 84 steps, and removing one also goes down at most 42 levels to fill its place. That holds in any room, as long as no two remembered flows share a 64-bit hash.
- Picking, placing, restoring, forgetting and counting never allocate or free memory, never panic, and always end.
- Making a key or a port, and changing a port's key or settings, never panic and always end, as long as there's enough memory.

The proofs assume that a `Dscp`, a lane count and a room are in range, and that Stet's `siphash` matches its definition. The rule about allocating is checked for this package's own native build, and never for JavaScript. To have it checked in your program, put `claim never allocates` and `claim never frees` on the function that makes those calls, as test/importer.sh does.

## What's only tested
- Flows spread evenly, under a few fixed keys. That includes 5-tuples that differ in any one byte, flows that leave a downed lane, and flows that were crafted for another key.
- A call on one flow takes few steps on average, whatever the room, even after long use or against a sender that can time the port.
- Answers stay the same from one release to the next. Hashes and lanes are compared with fixed values from a separate implementation of SipHash.
- Changing one port's key leaves other ports with the old key alone.
- Stet code that imports the package can't read, print, compare or serialize a key, and no call can log or send anything. test/importer.sh tries those, and fails on any change to the package's interface.
- The examples here run as they're shown, and the restart reloads or reports every record.

The times and the memory below were measured by hand, and those for long walks with forged hashes. That a call on one flow does no work that grows with the room, outside the index, is also only measured. That nobody without the key can predict a lane, find two flows with one hash, or beat the senders in the tests rests on SipHash, and isn't proved.

## Details
### How a lane is chosen
The method is rendezvous hashing. The flow's digest is SipHash-2-4 of all its bytes. A lane's score is SipHash-1-3 of the eight little-endian bytes of `digest ^ lane`, under the same key. The usable lane with the highest score wins, and a tie goes to the lower lane. Draining lanes are left out, unless all the usable ones are draining.

### Time and memory
Room for a flow takes 120 bytes, all allocated when the port is made, so room for 65,536 takes 7.5 MiB.

These times are for IPv4 flows on a recent Xeon. `pick` takes about 45 ns with 2 lanes to choose from, 105 ns with 8, and 690 ns with 64. The table is for a full port with 8 lanes, where a large room is slower because it doesn't fit in the processor's caches. Restoring a flow takes 100 to 200 ns less than placing it as new.

| Room | Placing a kept flow | Placing an unremembered one | Forgetting one and placing it as new |
|-:|-:|-:|-:|
| 1,024 | 65 ns | 165 ns | 230 ns |
| 65,536 | 150 ns | 210 ns | 360 ns |
| 1,048,576 | 420 ns | 430 ns | 700 ns |

Three calls go through the whole room. With room for a million, `forget_before` and `forget_lane` take from 6 ms, if they forget nothing, to 50 ms, if they forget everything. `set_key` takes about 150 ms if that room is full, since it indexes the flows under the new key.

### What a sender can still do
A sender can fill the room, and can tell by timing whether a flow is remembered. It can't make a call go through the room, and the firmware needn't watch for slow flows. A search takes two walks through the index, and each passes at most 42 flows, so at worst a call on one flow takes about 10 µs, besides choosing its lane.

A sender can also keep its slowest flows, to lengthen its own walks from the usual one or two steps. Each further step takes it about nine times as many exactly timed packets, and after 100 million, its flows took as long as ordinary ones with room for 4,096. This table gives the time to place flows with long walks, as a multiple of the ordinary time, in calls that run back to back:

| Flows in each walk | Packets needed, as an estimate | Room for 1,024 | Room for 65,536 | Room for 1,048,576 |
|-:|-:|-:|-:|-:|
| 6 | 20,000 times the room | 1.2 | 1.7 | 3.1 |
| 9 | 20 million times the room | 1.3 | 2.2 | 4.4 |

So a sender's flows take at most four times as long as ordinary ones, except in a room far larger than the processor's cache. There, placing passes four times after the port has spent weeks or months on nothing else. Forgetting a flow that isn't remembered gets there within hours, since it's ordinarily so quick. `set_key` undoes all of a sender's work.

### The demo, the benchmark and the tests
demo/main.stet shows flows moving as lanes go down, and bench/main.stet times the calls. Build either as in `stet build demo/main.stet -o tmp/demo`, and run tmp/demo. `stet prove` checks the proofs, and `stet test --scripts` runs the tests, which are sorted by subject in tests/, and the scripts in test/.
