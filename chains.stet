// The index of a hash table that never allocates. It knows which bucket each of a fixed number of
// slots is in, and links the slots of each bucket into a chain.
//
// A chain is in order of slot number, which is why a walk along it ends and skips nothing. It also
// makes a chain depend only on the slots that are in it, so long use leaves nothing behind.

// A slot that's in no bucket has no use for `next`.
type Link { bucket: Size? = none, next: Size = 0 }

// `heads` is indexed by bucket, and `links` by slot. A chain ends with the number `links.size`.
internal type Chains { heads: List<Size>, links: List<Link> }
  // A chain holds only its own bucket's slots, in rising order.
  claim every bucket, head in @heads { continues(@links, bucket, head) }
  claim every slot, link in @links {
    if link.bucket is some(bucket) { slot < link.next and continues(@links, bucket, link.next) }
  }

  // It skips none of them.
  claim every slot, link in @links {
    if link.bucket is some(bucket) { bucket < @heads.size and @heads[bucket] <= slot }
  }

  claim every later in 0..@links.size {
    every slot in 0..later {
      if @links[slot].bucket is not none and @links[slot].bucket == @links[later].bucket {
        @links[slot].next <= later
      }
    }
  }

spec fn continues(links: [Link], bucket: Int, slot: Int) -> Bool {
  slot == links.size
    or (0 <= slot < links.size and links[slot].bucket is some(own) and own == bucket)
}

internal fn Chains.new(bucket_count: Size, slot_count: Size) -> Chains {
  claim result.bucket_count() == bucket_count and result.slot_count() == slot_count
  claim every slot in 0..slot_count { result.bucket_of(slot) is none }

  Chains { heads: List.filled(bucket_count, slot_count), links: List.filled(slot_count, Link {}) }
}

internal fn Chains.bucket_count(self) -> Size { @heads.size }

internal fn Chains.slot_count(self) -> Size { @links.size }

internal fn Chains.bucket_of(self, slot: Size) -> Size? { (try @links.get(slot)).bucket }

// Returns the first of a bucket's slots that passes the test. It tries no other bucket's.
internal fn Chains.find(self, bucket: Size, passes: fn(Size) -> Bool) -> Size? {
  require bucket < @bucket_count()

  var slot = @heads[bucket]
  while slot < @links.size {
    invariant continues(@links, bucket, slot)
    invariant every earlier in 0..slot {
      if @links[earlier].bucket == bucket { not passes(earlier) }
    }

    decreases @links.size - slot

    if passes(slot) { return slot }
    slot = @links[slot].next
  }

  none
}

// Puts a slot in a bucket. With a `proved require` here, an importer couldn't prove
// `must not panic`.
internal fn Chains.link(edit self, slot: Size, bucket: Size) {
  require slot < @slot_count() and bucket < @bucket_count() and @bucket_of(slot) is none

  claim @bucket_of(slot) == bucket and @matches_except_at(old self, slot)

  next = match @previous(bucket, slot) {
    some(previous) => replace(edit @links[previous].next, slot)
    none => replace(edit @heads[bucket], slot)
  }

  @links[slot] = Link { bucket, next }
}

// Takes a slot out of its bucket, if it's in one.
internal fn Chains.unlink(edit self, slot: Size) {
  require slot < @slot_count()

  claim @bucket_of(slot) is none and @matches_except_at(old self, slot)

  link = @links[slot]
  bucket = link.bucket else return
  match @previous(bucket, slot) {
    some(previous) => @links[previous].next = link.next
    none => @heads[bucket] = link.next
  }

  @links[slot] = Link {}
}

// Returns the last of a bucket's slots that's lower than this one.
fn Chains.previous(self, bucket: Size, slot: Size) -> Size? {
  require slot < @slot_count() and bucket < @bucket_count()

  claim match result {
    some(found) => found < slot <= @links[found].next and @links[found].bucket == bucket
    none => slot <= @heads[bucket]
  }

  var previous = @heads[bucket]
  if previous >= slot { return none }
  while @links[previous].next < slot {
    invariant previous < slot and @links[previous].bucket == bucket
    decreases slot - previous

    previous = @links[previous].next
  }

  previous
}

internal spec fn Chains.matches_except_at(self, other: Chains, changed: Int) -> Bool {
  @bucket_count() == other.bucket_count()
    and @slot_count() == other.slot_count()
    and every slot in 0..@slot_count() {
      slot == changed or @bucket_of(slot) == other.bucket_of(slot)
    }
}
