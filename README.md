# lanepicker
Chooses a switch port's transmit queue, or *lane*, for each new flow. It spreads flows over the lanes that their DSCP class allows, by rendezvous hashing under a secret key, so taking a lane out moves only the flows that were on it.

Add it to your project with `stet add path/to/this/folder net/lanepicker`, and then:

```stet
import net/lanepicker { Dscp, Key, Picker }

const voice: Dscp = 46

fn main() {
  // Store these bytes secretly and use them again, if flows should keep their lanes after a restart.
  // A Key can't give them back.
  key_bytes = Random.bytes(16)
  var picker = Picker.new(Key.new(key_bytes), lane_count: 8)
  picker.set_allowed(voice, [5, 6, 7])
  picker.take_down(6)

  // The addresses, the protocol and the ports.
  flow: [u8; 13] = [192, 0, 2, 1, 198, 51, 100, 7, 17, 0x9c, 0x40, 0x13, 0x8c]
  match picker.pick(voice, flow) {
    some(lane) => Console.print("send it on lane {lane}")  // 5 or 7
    none => Console.print("voice has no usable lane")
  }
}
```

| Call | What it does |
|-|-|
| `Key.new(bytes)` | Seals a key. It fails with `WrongKeySize` unless there are 16 bytes, and then with `BlankKey` if they're all the same. |
| `Picker.new(key, lane_count)` | Makes a port whose lanes are numbered from 0. All are up, and no class may use any yet. |
| `set_allowed(dscp, lanes)` | Replaces the lanes that a class may use. |
| `take_down(lane)`, `bring_up(lane)` | Take a lane out for every class, and put it back. |
| `set_key(key)` | Gives the port a new key, and keeps its lanes, which are down and what each class allows. It can't fail. |
| `pick(dscp, flow)` | Returns the flow's lane, or none if the class has no usable one. |
| `has_lane(lane)`, `is_up(lane)`, `allows(dscp, lane)`, `is_usable(dscp, lane)` | Read the settings. A lane is usable if it's allowed and up. |

Storage that was never written reads as all 0x00 or all 0xff, which is why a blank key is refused. That's the only check of a key's quality, so its bytes still have to be random.

A change that names a lane the port doesn't have fails with `NoSuchLane`, which holds the first such lane, and changes nothing. A `Dscp` is 0 to 63, and passing another number panics, so use `Int(tos >> 2)` for a header's byte, and `Dscp.of(n)` for a number that an operator typed. A negative lane count panics too. Setting a port up uses the heap, and the lane count has no limit but memory, so check one that comes from outside.

The package exports nothing to C, so C firmware needs a small wrapper in Stet, whose `export fn`s make these calls.

demo/main.stet shows flows moving as lanes go down, and bench/main.stet times `pick`. Build either as in `stet build demo/main.stet -o tmp/demo`, and run tmp/demo.

## How a lane is chosen
The flow's digest is SipHash-2-4 of its bytes. A lane's score is SipHash-1-3 of the eight little-endian bytes of `digest ^ lane`, under the same key. The usable lane with the highest score wins, and a tie goes to the lower lane. On a recent Xeon, an IPv4 flow takes about 45 ns with 2 lanes to choose from, 105 ns with 8, and 690 ns with 64.

A port doesn't remember flows. When a lane comes back, `pick` gives it its share of the flows again, including ones that began while it was down. To keep a running flow where it is, store its first answer, and ask again only when `is_usable` says that its lane has gone.

The key stops an attacker from working out where a flow will go. It can't stop one who can see which lane each flow took, and keeps only those that landed together. Those flows land together on every port with the same key and lanes, so give each port its own key.

To scatter such flows, call `set_key` with a key made from new random bytes, and store those in place of the old ones. Most flows then get a different lane when asked again, about seven in eight on eight lanes. A flow whose first answer you stored stays where it is until you ask again.

## What's proved
For every key, flow and port:
- A key is refused for its size exactly when it doesn't have 16 bytes, and as blank exactly when it has 16 that are all the same. No `Key` holds such bytes, so no port does.
- The chosen lane is one that the class allows and that is up, and the answer is none only if there's no such lane.
- It's the lane that "How a lane is chosen" describes, so all 16 bytes of the key, and every byte of a flow of any size, go into the hash.
- The same key, flow and usable lanes give the same answer, whatever the class's number or the port's history.
- Taking a lane down moves only the flows that were on it.
- Bringing a lane up moves flows only onto that lane, and taking down a lane that was up and bringing it back restores every answer.
- Changing a class's lanes moves a flow only off a lane that was removed or onto one that was added, and moves no flow of another class.
- Changing a class's lanes or a lane's state does what was asked, and alters no other setting. It's refused only for a lane that the port doesn't have, and the refusal names that lane.
- Changing a port's key is never refused, and alters nothing else about it, so no flow goes to a lane that was down or forbidden. Every answer is then the one that a new port with that key and those settings would give, so giving a port the key that it already has moves nothing.
- `pick` never allocates or frees memory, never panics, and always ends.
- Making a key or a port, and changing a port's key or settings, never panic and always end, as long as there's enough memory.

The proofs take Stet's `siphash` to match its definition, and say nothing of timing. The compiler checks the rule about memory for native builds, and not for JavaScript. To have it checked in your own program, put `claim never allocates` and `claim never frees` on the function that calls `pick`, as test/importer.sh does. A number that you pass as a `Dscp` or a lane count is checked at run time, unless the compiler can prove that it's in range.

## What's only tested
- Flows spread evenly, including IPv4 and IPv6 5-tuples that differ in any one byte, flows that leave a downed lane, and those that were crafted for another key or collected before a change of key. These tests use a few fixed keys. That nobody can predict a lane without the key rests on SipHash, and isn't proved.
- Stet's definition of SipHash, which the proofs start from, is the standard one, so answers stay the same from one release to the next. Hashes and lanes are compared with fixed values from a separate implementation.
- Changing one port's key leaves other ports with the old key alone.
- An importer can't read a key back, old or new. The compiler keeps a `Key`'s bytes inside keys.stet, but can't tell whether a function there gives them away. So test/importer.sh, which `stet test --scripts` runs, fails on any change to the package's interface or that file's. It also tries to read, print, compare and serialize a key from another project, and checks that no call can log or send anything. The bytes that you made the key from are still yours to protect.
