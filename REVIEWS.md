# Reviews
## 2027-01-07, at ee0ed2a
**No bug found.**

### What I tried
All of it was from other projects that import the package. Flow numbers and key A are TICKET.md's.
- The ticket's seven cases, and README.md's three examples.
- Two million random calls of every kind, against a Python model written from README.md, with its
  own SipHash. Ports had 0 to 300 lanes and room for 0 to 200. The calls had flows of 0 to 258 bytes,
  flows that differ only by a trailing zero or their class, repeated and unknown lanes, tied times,
  and the least and greatest Ints. Every answer matched.
- The ticket's restart, under 200,000 flows. None moved when all were restored before any was placed.
- Full rooms of 1 and 8 million, a prime room, the same bytes in all 64 classes, 1,024 lanes and a
  flow of 100 MB. The time for each flow stayed level as the room grew, and a full room took 105
  bytes a flow. A negative room panics, and a room of 2^56 runs out of memory, as README.md warns.
- Two million calls of `place` and `restore` through a C wrapper, some of them refused. None called
  the allocator.
- Getting a key back by printing, tracing, comparing, sorting or serializing a record that holds it,
  by a failure or a failed test, and by adding a method. Each was refused or showed nothing.

I didn't try a JavaScript or Wasm build.

### For the owner to decide
README.md or NOTES.md gives each of these rules, so none is a bug, but each could hurt a user. The
port has key A and 8 lanes, where `pick` gives flow 40000 lane 6.
1. **Traffic during a restart still moves flows.** Place flow 40000, and then restore it on lane 0:
   the answer is false, and it stays on 6. In the restart above, with one random flow placed before
   each restore, 9,375 flows changed lane. The ticket has firmware restore "between its other work".
   If that work includes placing, should the lane that was read back win? Until then, firmware has
   to restore a flow before it places it.
2. **Restoring a flow again can get a live flow forgotten.** Restore 40000 on lane 0 at time 10,
   place it at 100, and restore it at 10 again. `forget_before(50)` forgets it, and it's then new on
   6. In a full room it's the other way round: restoring it again at 100 answers false and leaves its
   time at 10, with the same result. Should a repeat always work, and keep the later time?
3. **A flow looks idle while its class has no lane.** Restore 40000 on lane 0 at time 10, allow the
   class no lanes, and place it at 100, which gives none. `forget_before(50)` forgets it, and once
   the lanes are allowed it's new on 6. Should that `place` count as a sign of life?
4. **Half-loaded settings move a flow for good.** Restore 40000 on lane 0, allow only lane 1, and
   place it. It moves to 1, and stays there when all lanes are allowed. The ticket asks for this.
5. **A flood of flows turns off the protection for later ones.** Nothing is pushed out of a full
   room, and one sender can fill it. Flow 40000 then went to lanes 0, 6 and 0 as lane 6 was down,
   came back and began to drain. Should a class have its own share of the room?
6. **A clock that wraps leaves flows that never look idle.** A flow that's placed at 2^32 - 1 and
   then at 5 outlasts `forget_before(1_000_000)`, so it keeps its room and holds up a drain. README.md
   allows "any unit", and could warn against a 32-bit tick counter.
7. **README.md's restart stops at one bad record.** A flow that's read back on lane 8 makes the
   example's `restart` fail, with no port and none of the good flows. It also reloads no downed or
   draining lane. Callers copy examples, so should it show both?
8. **The key's protection has limits.** A barely written key, 0x01 and then fifteen 0xff, is accepted.
   Someone who can see lanes can collect flows for one: 8,107 of 65,536 source ports gave lane 6, and
   did again on a second port with that key. A new key left 1,009 of them there.

## 2027-01-07, at e6a8b5c
**One bug found.** It costs time, and gives no wrong lane. I looked where the review above didn't.

### Bug: a sender who can time the port can craft flows that slow it, without the key
**Input.** A port has a random key, 8 lanes that class 46 may all use, and room for N. The sender has
13-byte IPv4 flows. It sees only how long a burst of `place` calls took, to which I added Gaussian
jitter with a deviation of 1 µs. It never sees the key or a lane. It first fills the room with any
flows. Then, while it has found L slow flows, it repeats this for g = max(1, L / 2) more:
1. Time a burst of 1000 / (L + 4) + 1 packets of each of 2N(g + 1) untried flows. Time the slow ones
   again, take the lesser time, and keep the slowest 8g + 64.
2. Time each of those five times, with bursts eight times as long. Keep the g whose least time is
   greatest.
3. Let g of the filler flows go idle, so that the firmware's `forget_before` drops them, and send
   the g new ones.

**Right answer.** Placing those flows takes about as long as placing any others. NOTES.md's rule 13
says that it takes no more steps as the room grows, even "with flows that were crafted without the
port's present key". README.md says that this rests on SipHash, and warns only of an attacker who
can see lanes.

**What it did.** In a release build that C calls, the time to place a kept flow grew with the number
of crafted flows, which only the room limits:

| Room | Crafted flows | Packets sent | Before | After | Runs where it worked |
|-:|-:|-:|-:|-:|-:|
| 1,024 | 1,024 | 27 million, in 6 s | 70 to 90 ns | 3,100 to 4,500 ns | 3 of 3 |
| 4,096 | 4,096 | 110 million, in 30 s | 110 to 150 ns | 11,000 to 16,000 ns | 4 of 5 |
| 16,384 | 2,048 | 330 million, in 69 s | 70 ns | 6,600 ns | 1 of 1 |
| 65,536 | 1,024 | 1,100 million, in 4 min | 60 to 90 ns | 70 to 100 ns | 0 of 2 |

With 10 µs of jitter, room for 1,024 took ten times the packets, and reached 3,300 ns. The same steps
with flows chosen at random slowed nothing, and `set_key` brought the time back down. The sender ran
in the port's process, so I haven't shown this over a network. If the owner rules out a sender who
can time the port, it's rule 13 and README.md that say too much.

### What else I tried
All of it was from other projects that import the package, and every answer was right.
- JavaScript, Wasm and development JavaScript builds. Each took 570,000 random calls against a new
  model with its own SipHash. They included times around 2^53 and at the ends of Int, keys and lane
  lists that were overwritten after the call, and copies of a port that then went separate ways.
- A C release under `must not panic` and `must terminate`, where every call but making the port is
  reported to finish. Flows of 0 to 300 bytes that touch an unmapped page at either end, also under
  valgrind, and four threads that pick on one port.
- The spread under all 128 keys that have one bit set, on 2 to 64 lanes. Whether a flow's lane says
  anything of its lane when any one bit of the key or the flow is flipped. No bias showed.
- The three calls that go through the room, with room for a million, empty and full. They took
  about what README.md says, or less.

An arm64 library builds, but I couldn't run it. `stet verify` needs tools that aren't installed.

### For the owner to decide
The eight points above still stand. The first two here have key A and 8 lanes.
1. **A short outage refills a draining lane.** Allow lanes 5 and 6, drain 5, and place 1,000 flows, so
   that lane 5 has none. Take 6 down, place them, bring it up and place them again. All 1,000 are now
   kept on the draining lane. The rules ask for this, but a count of 0 is true only when it's read.
2. **README.md's cure for crafted flows moves honest ones too.** With 8,000 ordinary flows, `set_key`
   and then `forget_lane(6)` moved 835 running flows. It left lane 6 with 130, and the others with
   about 1,100 each. Should README.md say so?
3. **The key isn't hidden from C, or wiped.** A C wrapper's handle holds the 16 bytes twice, in the
   clear, and still does after it's dropped, so a crash dump can have them. NOTES.md's rule 6 holds
   only for code in Stet. Should it say that, or should a dropped key be wiped?
4. **A Python wrapper can't pass on a key's refusal.** An export that `fails WrongKeySize | BlankKey`
   builds for C, JavaScript and Wasm, but for Python it's refused as `not-exportable`. A wrapper
   that catches them builds.
