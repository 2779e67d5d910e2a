# Notes
## What must always hold
1. A flow is only ever sent to a lane that its class allows and that is up.
2. I'm told that there's no lane exactly when the class has no usable one.
3. The same key, flow and usable lanes always give the same lane, however the port got that way.
4. Taking a lane out moves only the flows that were on it, and putting it back undoes just that.
5. Flows spread evenly, and nobody without the key can tell where an untried flow will go.
6. No code outside the package can read a key back, old or new.
7. Choosing a lane never allocates or frees memory.
8. A key whose 16 bytes are all the same never reaches a port. Any other 16 bytes are accepted, and
   give the same lanes in every release.
9. Changing a port's key changes nothing else about it, and nothing about any other port. It can't
   be refused, never panics and always ends.

## Other rules
- A flow is any bytes that the caller chooses. The package doesn't parse packets.
- The caller stores the key across restarts.
- A lane that comes back takes its own flows back when `pick` is asked again.
- The package exports nothing to C.
- A key's size is checked first, so 15 zeros are refused for their size. The refusal of a blank key
  reads "a key's 16 bytes can't all be the same", and carries none of the bytes.
- Taking down a lane that's already down, or bringing up one that's up, succeeds and does nothing.
  They aren't counted, so one `bring_up` undoes any number of `take_down`s.
- Listing a lane twice for a class gives it no extra share of the flows.
- A class may be allowed a lane that's down, and the lane stays down.
