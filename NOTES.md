# Notes
## What must always hold
1. A flow is only ever sent to a lane that its class allows and that is up, even if it was restored
   on another. I'm told that there's no lane exactly when the class has no such lane.
2. A draining lane is still usable, but is chosen only if all of the class's usable lanes are
   draining. Draining and being down are separate, and neither changes the other.
3. `pick`'s answer depends only on the key, the flow, the usable lanes and which of those are
   draining, however the port got that way, and is the same in every release. It neither reads nor
   changes the remembered flows.
4. Taking a lane out moves only the flows that were on it. Putting it back undoes just that for
   `pick`, and moves no remembered flow.
5. Flows spread evenly, and nobody without the key can tell where an untried flow will go.
6. No Stet code outside the package can read a key back, old or new. That doesn't cover the firmware
   that wraps the package, or a crash dump.
7. A key whose 16 bytes are all the same never reaches a port. Any other 16 bytes are accepted.
8. Changing a port's key changes nothing else about it, and nothing about any other port. It can't
   be refused, never panics and always ends.
9. A remembered flow changes lane only when it's placed while its own is down or forbidden. Its time
   never goes back, and it's forgotten only when I ask.
10. Room for N holds any N flows of up to 40 bytes, and the counts of remembered flows are exact.
    Two flows are the same only if their class and all their bytes are.
11. Restoring a flow changes no setting and no other flow. If it isn't restored, nothing changes.
12. Choosing a lane, placing, restoring, forgetting and counting never allocate or free memory,
    never panic and always end.
13. Placing, restoring or forgetting one flow takes no more steps on average as the room grows, even
    when it's full or after long use. A sender without the port's present key can't make a flow's
    cost grow in step with the room, even with exact timings, and the firmware needn't do anything.
    Nor can it make its flows take over four times as long on average as ordinary ones, except in a
    room far larger than the processor's cache, for which README.md has the figures.

## Other rules
- The refusal of a blank key reads "a key's 16 bytes can't all be the same", and carries none of the
  bytes.
- Taking a lane down, bringing it up, and starting or stopping its drain succeed and do nothing if
  it's already so. They aren't counted, so one `bring_up` undoes any number of `take_down`s.
- A lane that's down may be drained, or allowed to a class, and it stays down.
- A lane that the port doesn't have counts no flows, and is neither up nor draining.
- Listing a lane twice for a class gives it no extra share of the flows.
- A time is any Int, and may be negative or earlier than the last one given. An earlier one counts
  as a late packet, and never as a clock that has wrapped.
- Forgetting a flow of over 40 bytes answers that it wasn't remembered.
- `restore` refuses a lane that the port doesn't have even if the room is full or the flow is too
  long.
