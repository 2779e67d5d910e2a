# lanepicker
Chooses a switch port's transmit queue, or *lane*, for each new flow. It spreads flows over the lanes that their DSCP class allows, by rendezvous hashing under a secret key, so taking a lane out moves only the flows that were on it. A port can also remember its flows, so that they stay put when a lane comes back or is drained, and can be given them again after a restart.

Add it to your project with `stet add path/to/this/folder net/lanepicker`, and then:

```stet
import net/lanepicker { Dscp, Key, Picker }

const voice: Dscp = 46

fn main() {
  // Store these bytes secretly and use them again, if flows should keep their lanes after a restart.
  // A Key can't give them back to Stet code.
  key_bytes = Random.bytes(16)
  var picker = Picker.new(Key.new(key_bytes), lane_count: 8)
  picker.set_allowed(voice, [5, 6, 7])
  picker.take_down(6)

  // The addresses, the protocol and the ports.
  flow: [u8; 13] = [192, 0, 2, 1, 198, 51, 100, 7, 17, 0x9c, 0x40, 0x13, 0x8c]
  match picker.pick(voice, flow) {
    some(lane) => Console.print("send it on lane {lane}")  // 5 or 7
    none => Console.print("voice has no usable lane")
  }
}
```

| Call | What it does |
|-|-|
| `Key.new(bytes)` | Seals a key. It fails with `WrongKeySize` unless there are 16 bytes, and then with `BlankKey` if they're all the same. |
| `Picker.new(key, lane_count, room)` | Makes a port whose lanes are numbered from 0. All are up, and no class may use any yet. It can remember `room` flows, or none if that's left out. |
| `set_allowed(dscp, lanes)` | Replaces the lanes that a class may use. |
| `take_down(lane)`, `bring_up(lane)` | Take a lane out for every class, and put it back. |
| `start_draining(lane)`, `stop_draining(lane)` | Start and end a drain, which keeps new flows off a lane. |
| `set_key(key)` | Gives the port a new key, and keeps its settings, its drains and its remembered flows. It can't fail. |
| `pick(dscp, flow)` | Returns the flow's lane, or none if the class has no usable one. It neither reads nor changes the remembered flows. |
| `place(dscp, flow, time)` | Returns the flow's `lane` and an `outcome`, and remembers the flow. It returns none, and changes nothing, if the class has no usable lane. |
| `restore(dscp, flow, lane, time)` | Remembers a flow on that lane with that time, and returns whether it did. |
| `forget(dscp, flow)` | Forgets a flow, and returns whether it was remembered. |
| `forget_before(time)`, `forget_lane(lane)` | Forget every flow whose time is earlier, or that's on the lane, and return how many. |
| `flow_count()`, `flow_count_on(lane)` | Count the remembered flows, in all or on one lane. |
| `has_lane(lane)`, `is_up(lane)`, `is_draining(lane)`, `allows(dscp, lane)`, `is_usable(dscp, lane)` | Read the settings. A lane is usable if it's allowed and up, even while it's draining. |

Storage that was never written reads as all 0x00 or all 0xff, which is why a blank key is refused. That's the only check of a key's quality, so its bytes still have to be random.

A change that names a lane the port doesn't have fails with `NoSuchLane`, which holds the first such lane, and changes nothing. Such a lane counts no flows, and isn't draining. A `Dscp` is 0 to 63, and passing another number panics, so use `Int(tos >> 2)` for a header's byte, and `Dscp.of(n)` for a number that an operator typed. A negative lane count or room panics too. Setting a port up uses the heap, and those two have no limit but memory, so check one that comes from outside.

The package exports nothing to C, so C firmware needs a small wrapper in Stet, whose `export fn`s make these calls.

A key is hidden only from Stet code that imports the package. Its 16 bytes are in the port's memory in the clear, and nothing wipes them, even when the key is changed or the port is dropped. So the wrapping firmware, any other code that can read that memory, a debugger or a crash dump can still have the key. Protect a dump as you would the stored key, and give the port a new key if one gets out.

demo/main.stet shows flows moving as lanes go down, and bench/main.stet times `pick`, `place` and `restore`. Build either as in `stet build demo/main.stet -o tmp/demo`, and run tmp/demo.

## Keeping flows on their lanes
Make the port with room, and call `place` instead of `pick`, for every packet if you like. Two flows are the same only if their class and all their bytes are.

| Outcome | The flow | Its lane |
|-|-|-|
| `:kept` | is remembered on a usable lane. | That lane |
| `:moved` | was remembered on a lane that's now down or forbidden. | `pick`'s, where it's now remembered |
| `:new` | wasn't remembered. | `pick`'s, where it's now remembered |
| `:unremembered` | can't be remembered, since the room is full or it's over 40 bytes. | `pick`'s, which may differ next time |

A flow is judged only when it's placed, so one that sends nothing while its lane is down is still there when the lane comes back. Its time is the latest that it was placed or restored with. Nothing is pushed out and nothing expires, so call `forget` when a flow ends and `forget_before` now and then. Otherwise the room fills, as anyone who can send many flows can make it do, and later flows are unremembered.

Times may be in any unit, but the clock mustn't wrap or be set back. The package can't tell that from a late packet, so a flow would keep its older, larger time, wouldn't look idle, and would keep its room and hold up a drain. So don't use a 32-bit tick counter or the time of day. Use a 64-bit monotonic clock, such as the nanoseconds since boot, or widen a short counter by counting its wraps. If that clock starts again at a restart, restore flows with its present time, and not with one from before.

### Draining a lane
A draining lane keeps its remembered flows, and `pick` and `place` pass over it when they choose. This drains one from start to end:

```stet
import net/lanepicker { Dscp, Key, Picker }

const voice: Dscp = 46

fn send(edit picker: Picker, flow: [u8], time: Int) -> Int {
  placement = picker.place(voice, flow, time) else panic("this example leaves voice a lane")
  Console.print("lane {placement.lane}, {placement.outcome.name}")
  placement.lane
}

fn main() {
  var picker = Picker.new(Key.new(Random.bytes(16)), lane_count: 8, room: 65_536)
  picker.set_allowed(voice, [5, 6, 7])
  lane = send(edit picker, "first call", time: 0)

  picker.start_draining(lane)
  _ = send(edit picker, "first call", time: 10)  // It's kept on the draining lane.
  _ = send(edit picker, "second call", time: 60)  // It's new, on another lane.

  // Forget the flows that have gone quiet, until the lane has none.
  picker.forget_before(30)
  if picker.flow_count_on(lane) == 0 {
    picker.take_down(lane)

    // After the maintenance, the lane takes new flows again. The second call stays where it is.
    picker.bring_up(lane)
    picker.stop_draining(lane)
  }
}
```

Taking a lane down and bringing it up doesn't end a drain, and nor does a new key. If all of a class's usable lanes are draining, it chooses among them as if none were, so give it another lane or the drain may never finish. Unremembered flows aren't counted, and leave a lane as soon as its drain starts. To end a drain that a long flow is holding up, take the lane down, which moves each flow when it's next placed.

### Restarting
A new port remembers nothing, so even with the same key it would move each flow that isn't on `pick`'s lane. Its lanes all start up, and none is draining, so store which were down or draining, and reload those. Read the running flows back from the hardware, and restore them, a few at a time if you like:

```stet
import net/lanepicker { Dscp, Key, Picker }

data Running { dscp: Dscp, flow: List<u8>, lane: Int }

// A bad record is reported, and the rest are still loaded.
fn restart(stored_key: [u8], down: [Int], draining: [Int], read_back: [Running], now: Int)
    -> Picker {
  var picker = Picker.new(Key.new(stored_key), lane_count: 8, room: 65_536)
  for lane in down {
    picker.take_down(lane) catch e { Console.print("a lane wasn't taken down: {e}") }
  }

  for lane in draining {
    picker.start_draining(lane) catch e { Console.print("a lane wasn't drained: {e}") }
  }

  for running in read_back {
    was_restored = picker.restore(running.dscp, running.flow, running.lane, time: now) catch e {
      Console.print("a flow wasn't restored: {e}")
      continue
    }

    if not was_restored { Console.print("a flow on lane {running.lane} may move") }
  }

  picker.set_allowed(46, [5, 6, 7])
  picker
}

fn main() {
  // Real firmware reads these from its storage and its hardware.
  stored_key = Random.bytes(16)
  read_back = [
    Running { dscp: 46, flow: "a good record".bytes, lane: 5 },
    Running { dscp: 46, flow: "a bad record".bytes, lane: 8 },
  ]

  picker = restart(stored_key, down: [6], draining: [7], read_back, now: 0)
  Console.print("flows on lane 5: {picker.flow_count_on(5)}")
}
```

The lane may be draining, down or not yet allowed. A restored flow is like any other remembered one, and is judged when it's next placed, so finish loading the settings before you place any. A lane that the port doesn't have is refused with `NoSuchLane`, so catch that for each record, or one bad record costs you the whole port.

`restore` returns false, and changes nothing, if the flow is new and the room is full, if it's over 40 bytes, or if it's already remembered on another lane. That last happens when a flow is placed before its turn to be restored, and it then stays where `place` put it. To move it anyway, `forget` it first. One that's already remembered on the same lane is restored even in a full room, and keeps the later of its two times.

### Time and memory
Room for a flow takes 120 bytes, whatever the flow's size, and all of it is allocated when the port is made. So room for 65,536 takes 7.5 MiB.

These times are for IPv4 flows in a random order, on a full port with 8 lanes, on a recent Xeon. The average number of steps doesn't grow with the room, but a large table doesn't fit in the processor's caches.

| Room | Placing a kept flow | Placing an unremembered one | Forgetting one and placing it as new |
|-:|-:|-:|-:|
| 1,024 | 65 ns | 165 ns | 230 ns |
| 65,536 | 150 ns | 210 ns | 360 ns |
| 1,048,576 | 420 ns | 430 ns | 700 ns |

Restoring a flow takes 100 to 200 ns less than placing it as new, since no lane has to be chosen.

Three calls go through the whole room. With room for a million, `forget_before` and `forget_lane` take from 6 ms, if they forget nothing, to 50 ms, if they forget everything. `set_key` takes about 150 ms if that room is full, since it indexes the flows under the new key, so that knowing the old one doesn't help anyone to slow the port down.

### What a sender can still do
The firmware needn't watch for crafted flows, and no sender can make a call go through the room. A search for a flow takes two walks side by side, and each passes at most 42 flows, unless two flows share a whole 64-bit keyed hash. So at worst, placing, restoring or forgetting one flow takes about 10 µs. Choosing a lane, if the flow needs one, adds the time that's given below.

A sender can still fill the room, so that later flows are unremembered, and it can tell by timing whether a flow is remembered. It can also keep its slowest flows, to lengthen its own walks from the usual one or two, but each further step takes it about nine times as many exactly timed packets. After 100 million, its flows took as long as ordinary ones with room for 4,096. This is how long it takes to place flows with long walks, as a multiple of the ordinary time, in calls that run back to back:

| Flows in each walk | Packets needed, as an estimate | Room for 1,024 | Room for 65,536 | Room for 1,048,576 |
|-:|-:|-:|-:|-:|
| 6 | 20,000 times the room | 1.2 | 1.7 | 3.1 |
| 9 | 20 million times the room | 1.3 | 2.2 | 4.4 |

So the time to place a flow passes four times only in a room that's far larger than the processor's cache, after the port has spent weeks or months on nothing else. In such a room, forgetting a flow that isn't remembered gets there within hours, since it's ordinarily so quick. `set_key` undoes all of a sender's work.

## How a lane is chosen
The flow's digest is SipHash-2-4 of its bytes. A lane's score is SipHash-1-3 of the eight little-endian bytes of `digest ^ lane`, under the same key. The usable lane with the highest score wins, and a tie goes to the lower lane. Draining lanes are left out, unless all the usable ones are draining. On a recent Xeon, an IPv4 flow takes about 45 ns with 2 lanes to choose from, 105 ns with 8, and 690 ns with 64.

When a lane comes back, `pick` gives it its share of the flows again, including ones that began while it was down. To keep a running flow where it is, use `place`.

The key stops an attacker from working out where a flow will go. It can't stop one who can see which lane each flow took, and keeps only those that landed together. Those flows land together on every port with the same key and lanes, so give each port its own key.

To scatter such flows, call `set_key` with a key made from new random bytes, and store those in place of the old ones. Most flows then get a different lane when asked again, about seven in eight on eight lanes. Remembered flows stay where they are, so then call `forget_lane` on the lane that they were aimed at.

## What's proved
These hold for every key, flow and port.

Choosing a lane:
- The lane that `pick` or `place` gives is one that the class allows and that is up. The answer is none only if there's no such lane, whatever is draining.
- `pick`'s lane is the one that "How a lane is chosen" describes, so all 16 bytes of the key, and every byte of a flow of any size, go into the hash.
- `pick`'s answer depends only on the key, the flow, the usable lanes and which of those are draining. The class's number, the port's history and its remembered flows make no difference.
- Taking a lane down, or starting to drain it, changes `pick`'s answer only for the flows that were on it.
- For `pick`, bringing a lane up moves flows only onto that lane. Taking a lane from up to down and back leaves every answer as it was.
- For `pick`, changing a class's lanes moves a flow only off a lane that was removed or onto one that was added, and moves no flow of another class.

Keys and settings:
- A key is refused for its size exactly when it doesn't have 16 bytes, and as blank exactly when it has 16 that are all the same. No port ever has such a key.
- Changing a class's lanes, or whether a lane is up or draining, does what was asked, and alters no other setting and no remembered flow.
- Changing a port's key is never refused, and alters no setting and no remembered flow. `pick` then answers as a new port with that key and those settings would, so giving a port the key that it already has moves nothing.
- Changing a setting, `restore` and `forget_lane` fail exactly when they're given a lane that the port doesn't have. The failure names that lane, and nothing changes.

Remembered flows:
- `place` gives the outcome and the lane that "Keeping flows on their lanes" describes. So it moves a remembered flow only when that flow's lane is down or forbidden, and room for N holds any N flows of up to 40 bytes.
- `place` remembers the lane that it gave, and the later of the flow's old and new times. If its answer is none or unremembered, nothing changes.
- `restore` returns false in just the three cases that "Restarting" gives, and then changes nothing. When it returns true, the flow is remembered on that lane, with the later of that time and any that it had.
- No call sets a remembered flow's time back. A flow that's placed, and then restored on the same lane, isn't forgotten as idle until both times are.
- When a restored flow is next placed, it's kept on its lane exactly if that lane is usable. Restoring never moves or forgets a remembered flow.
- Placing, restoring or forgetting one flow alters no setting and no other flow.
- Each way of forgetting forgets exactly the flows that it names, and its answer is right.
- The counts are exact, and no flow is remembered twice.

Walks, memory and panics:
- Finding, adding or removing a flow in the index takes at most 84 turns, and removing one goes down at most 42 levels to fill its place. That holds whatever the room and however the flows were chosen, as long as no two remembered flows share a 64-bit hash. That `place`, `restore` and `forget` do no other work that grows with the room is only measured.
- `pick`, placing, restoring, forgetting and counting never allocate or free memory, never panic, and always end.
- Making a key or a port, and changing a port's key or settings, never panic and always end, as long as there's enough memory.

The proofs stop at three places:
- They assume that your numbers are in range. A `Dscp` outside 0 to 63, or a negative lane count or room, panics as you pass it.
- The rule about allocating and freeing is checked for this package's own native build. To have it checked in your program, put `claim never allocates` and `claim never frees` on the function that makes those calls, as test/importer.sh does. It's never checked for JavaScript.
- They take Stet's `siphash` to match its definition, and say nothing of how long a call takes.

## What's only tested
- Flows spread evenly, including IPv4 and IPv6 5-tuples that differ in any one byte, flows that leave a downed lane, and those that were crafted for another key or collected before a change of key. These tests use a few fixed keys. That nobody can predict a lane without the key rests on SipHash, and isn't proved.
- Placing, restoring or forgetting one flow takes few steps on average, whatever the room. The tests measure the walks in full tables, including after long use, with the same bytes in every class, and with flows that were crafted for an earlier key. They also play senders that see the exact steps, in rooms of up to 1,024, and test/slow_sender.stet plays one that has a real clock. That nobody without the key can do better, or find two flows with one hash, rests on SipHash. The times and the memory above were measured by hand, and those for long walks with forged hashes.
- Stet's definition of SipHash, which the proofs start from, is the standard one, so answers stay the same from one release to the next. Hashes and lanes are compared with fixed values from a separate implementation.
- The example in "Restarting" reloads or reports every record. test/restart.sh runs it as it's written here.
- Changing one port's key leaves other ports with the old key alone.
- Stet code that imports the package can't read a key back, old or new. The compiler keeps a `Key`'s bytes inside keys.stet, but can't tell whether a function there gives them away. So test/importer.sh, which `stet test --scripts` runs, fails on any change to the package's interface or that file's. It also tries to read, print, compare and serialize a key from another project, and checks that no call can log or send anything. The bytes that you made the key from, and the port's memory, are still yours to protect.
