# Reviews
## 2027-01-07, at ee0ed2a
**No bug found.**

### What I tried
All of it was from other projects that import the package. Flow numbers and key A are TICKET.md's.
- The ticket's seven cases, and README.md's three examples.
- Two million random calls of every kind, against a Python model written from README.md, with its
  own SipHash. Ports had 0 to 300 lanes and room for 0 to 200. The calls had flows of 0 to 258 bytes,
  flows that differ only by a trailing zero or their class, repeated and unknown lanes, tied times,
  and the least and greatest Ints. Every answer matched.
- The ticket's restart, under 200,000 flows. None moved when all were restored before any was placed.
- Full rooms of 1 and 8 million, a prime room, the same bytes in all 64 classes, 1,024 lanes and a
  flow of 100 MB. The time for each flow stayed level as the room grew, and a full room took 105
  bytes a flow. A negative room panics, and a room of 2^56 runs out of memory, as README.md warns.
- Two million calls of `place` and `restore` through a C wrapper, some of them refused. None called
  the allocator.
- Getting a key back by printing, tracing, comparing, sorting or serializing a record that holds it,
  by a failure or a failed test, and by adding a method. Each was refused or showed nothing.

I didn't try a JavaScript or Wasm build.

### For the owner to decide
README.md or NOTES.md gives each of these rules, so none is a bug, but each could hurt a user. The
port has key A and 8 lanes, where `pick` gives flow 40000 lane 6.
1. **Traffic during a restart still moves flows.** Place flow 40000, and then restore it on lane 0:
   the answer is false, and it stays on 6. In the restart above, with one random flow placed before
   each restore, 9,375 flows changed lane. The ticket has firmware restore "between its other work".
   If that work includes placing, should the lane that was read back win? Until then, firmware has
   to restore a flow before it places it.
2. **Restoring a flow again can get a live flow forgotten.** Restore 40000 on lane 0 at time 10,
   place it at 100, and restore it at 10 again. `forget_before(50)` forgets it, and it's then new on
   6. In a full room it's the other way round: restoring it again at 100 answers false and leaves its
   time at 10, with the same result. Should a repeat always work, and keep the later time?
3. **A flow looks idle while its class has no lane.** Restore 40000 on lane 0 at time 10, allow the
   class no lanes, and place it at 100, which gives none. `forget_before(50)` forgets it, and once
   the lanes are allowed it's new on 6. Should that `place` count as a sign of life?
4. **Half-loaded settings move a flow for good.** Restore 40000 on lane 0, allow only lane 1, and
   place it. It moves to 1, and stays there when all lanes are allowed. The ticket asks for this.
5. **A flood of flows turns off the protection for later ones.** Nothing is pushed out of a full
   room, and one sender can fill it. Flow 40000 then went to lanes 0, 6 and 0 as lane 6 was down,
   came back and began to drain. Should a class have its own share of the room?
6. **A clock that wraps leaves flows that never look idle.** A flow that's placed at 2^32 - 1 and
   then at 5 outlasts `forget_before(1_000_000)`, so it keeps its room and holds up a drain. README.md
   allows "any unit", and could warn against a 32-bit tick counter.
7. **README.md's restart stops at one bad record.** A flow that's read back on lane 8 makes the
   example's `restart` fail, with no port and none of the good flows. It also reloads no downed or
   draining lane. Callers copy examples, so should it show both?
8. **The key's protection has limits.** A barely written key, 0x01 and then fifteen 0xff, is accepted.
   Someone who can see lanes can collect flows for one: 8,107 of 65,536 source ports gave lane 6, and
   did again on a second port with that key. A new key left 1,009 of them there.
