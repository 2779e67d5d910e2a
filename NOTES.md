# Notes
## Open questions
- **What names a flow?** The spec doesn't say, so a flow is any bytes that the caller chooses, such
  as a packed 5-tuple. The package doesn't parse packets.
- **Where does the key come from, and does it outlive a restart?** The caller supplies its 16 bytes,
  and has to keep them if flows should keep their lanes across a restart.
- **Should a key that's plainly not random be refused?** Any 16 bytes are accepted, including the
  zeros or 0xff's of flash that was never written. Flows still spread, so nothing looks wrong, but
  anyone can aim them. The alternative is for `Key.new` to refuse 16 equal bytes.
- **Should a port be able to change its key?** An attacker who can see which lane each flow took
  needs no key, and finds one flow for a chosen lane in every eight tries on eight lanes. Only a new
  key scatters those flows. Today that takes a new `Picker`, in which every lane is up, so the caller
  has to take down again any that are out for maintenance. The alternative is a call that replaces
  the key and keeps the settings.
- **Does firmware in C have to call this directly?** Only Stet can import it. A C program needs a
  small Stet file of its own, whose `export fn`s wrap the calls. The alternative is to export them here.
- **"Existing flows stay where they are" can't hold when a lane comes back,** if the answer depends
  only on the key, the flow and the lane set. So asking again then returns the lane's own flows to
  it, and moves no others. Firmware that wants them to stay away has to remember its first answer.

## What must always hold
1. A flow is only ever sent to a lane that its class allows and that is up.
2. I'm told that there's no lane exactly when the class has no usable one.
3. The same key, flow and usable lanes always give the same lane, however the port got that way.
4. Taking a lane out moves only the flows that were on it, and putting it back undoes just that.
5. Flows spread evenly, and nobody without the key can tell where an untried flow will go.
6. No code outside the package can read the key back.
7. Choosing a lane never allocates or frees memory.

## Other rules
- Taking down a lane that's already down, or bringing up one that's up, succeeds and does nothing.
  They aren't counted, so one `bring_up` undoes any number of `take_down`s.
- Listing a lane twice for a class gives it no extra share of the flows.
- A class may be allowed a lane that's down, and the lane stays down.
