# Notes
## Open questions
- Is it enough that a sender's cost rises ninefold for each step? Rule 16 has no limit on its
  packets, but in a room far larger than the processor's cache, a patient one can pass four times,
  and README.md says when. Indexing the room afresh would stop that, but would let a sender stall
  one call for a time that grows with the room, which rule 13 forbids. A third tree for each flow
  would put it out of reach, but makes filling a large room over a third slower.
- Does "ordinary use may take a fifth more time" hold for each call by itself? It's read as the
  whole of a flow's life. Each call on one flow meets it, and so does a sweep that forgets a few.
  But one that forgets half the room or more takes up to twice as long as it did with the earlier
  index, and making a large port about 1.5 times.

## What must always hold
1. A flow is only ever sent to a lane that its class allows and that is up, even if it was restored
   on another.
2. I'm told that there's no lane exactly when the class has no usable one. A draining lane is usable,
   so draining never leaves a class without a lane.
3. `pick`'s answer depends only on the key, the flow, the usable lanes and which of those are
   draining, however the port got that way. It neither reads nor changes the remembered flows.
4. Taking a lane out moves only the flows that were on it. Putting it back undoes just that for
   `pick`, and moves no remembered flow.
5. Flows spread evenly, and nobody without the key can tell where an untried flow will go.
6. No Stet code outside the package can read a key back, old or new. That doesn't cover the firmware
   that wraps the package, or a crash dump. A key is in memory in the clear, and is never wiped.
7. Choosing a lane, placing, restoring, forgetting and counting never allocate or free memory, never
   panic and always end.
8. A key whose 16 bytes are all the same never reaches a port. Any other 16 bytes are accepted, and
   give the same lanes in every release.
9. Changing a port's key changes nothing else about it, and nothing about any other port. It can't
   be refused, never panics and always ends.
10. A remembered flow changes lane only when it's placed while its own is down or forbidden, and is
    forgotten only when I ask. Two flows are the same only if their class and all their bytes are.
11. Room for N holds any N flows of up to 40 bytes, and the counts of remembered flows are exact.
12. A draining lane is chosen only if all of the class's usable lanes are draining. Draining and
    being down are separate, and neither changes the other.
13. Placing, restoring or forgetting one flow takes no more steps on average as the room grows, even
    when it's full or after long use. Nobody without the port's present key can make a flow's cost
    grow in step with the room, even by timing the port.
14. Restoring a flow changes no setting and no other flow. If it isn't restored, nothing changes.
15. A remembered flow's time never goes back.
16. A sender without the key, even with exact timings, can't make its flows take over four times as
    long on average as ordinary ones, and the firmware needn't do anything. See the first question.

## Other rules
- A flow is any bytes that the caller chooses. The package doesn't parse packets.
- The caller stores the key across restarts.
- A lane that comes back takes its own flows back when `pick` is asked again.
- The package exports nothing to C.
- A key's size is checked first, so 15 zeros are refused for their size. The refusal of a blank key
  reads "a key's 16 bytes can't all be the same", and carries none of the bytes.
- Taking down a lane that's already down, or bringing up one that's up, succeeds and does nothing.
  They aren't counted, so one `bring_up` undoes any number of `take_down`s.
- Listing a lane twice for a class gives it no extra share of the flows.
- A class may be allowed a lane that's down, and the lane stays down.
- Starting and stopping a drain aren't counted either, and a lane that's down may be drained.
- A time is any Int, in any unit, and may be negative or earlier than the last one given. An earlier
  one counts as a late packet, and never as a clock that has wrapped.
- A flow of over 40 bytes is never remembered, so forgetting it answers that it wasn't.
- A flow may be restored on any lane that the port has. Any other lane is refused first, so even if
  the room is full or the flow is too long.
