// The terms that trees.stet's claims are written in, and the lemmas that prove them. Nothing here
// runs.

part of trees

// ---- Hashes and their digits ----

// Returns the digits of a hash that are left after some steps.
spec fn route_at(hash: u64, depth: Int) -> u64 {
  if depth <= 0 { hash } else { route_at(hash, depth - 1) / fan_out }
}

spec fn digit_at(hash: u64, depth: Int) -> Int {
  opaque

  claim 0 <= result < fan_out

  Int(route_at(hash, depth) % fan_out)
}

spec fn bucket_among(count: Int, hash: u64) -> Int {
  opaque

  claim if count > 0 { 0 <= result < count }

  Int(hash) * count / (1 << 64)
}

// This is what checks `digit_count`.
proof fn digits_run_out(hash: u64) { claim route_at(hash, digit_count) == 0 }

proof fn digits_decide_route(a: u64, b: u64, depth: Int) {
  require 0 <= depth <= digit_count
    and every at in depth..digit_count { digit_at(a, at) == digit_at(b, at) }

  claim route_at(a, depth) == route_at(b, depth)
  decreases digit_count - depth

  if depth == digit_count {
    digits_run_out(a)
    digits_run_out(b)
  } else {
    digits_decide_route(a, b, depth + 1)
  }
}

// ---- Where slots are ----

// The depth of a slot that isn't linked.
const unlinked = -1

// `depths` is indexed by slot, and `height` is more than any of them.
spec data Shape { depths: List<Int>, height: Int }

spec fn empty_shape(slot_count: Int) -> Shape {
  Shape { depths: range_list(0, slot_count).map(_ => unlinked), height: 0 }
}

spec fn Shape.with_depth(self, slot: Int, depth: Int) -> Shape {
  Shape { depths: @depths.with_item_at(slot, depth), height: max(@height, depth + 1) }
}

spec fn Trees.bucket(self, hash: u64) -> Int { bucket_among(@roots.size, hash) }

spec fn Trees.hash(self, slot: Int) -> u64 {
  if 0 <= slot < @nodes.size { @nodes[slot].hash } else { 0 }
}

spec fn Trees.depth(self, slot: Int) -> Int { @shape.depths.get(slot) else unlinked }

spec fn Trees.is_no_slot(self, number: Int) -> Bool { number == @nodes.size }

spec fn Trees.is_leaf(self, slot: Int) -> Bool {
  @is_linked(slot) and every digit in 0..fan_out { @is_no_slot(@nodes[slot].children[digit]) }
}

// Searches for the two hashes go the same way, as far as this depth.
spec fn Trees.agree(self, a: u64, b: u64, depth: Int) -> Bool {
  @bucket(a) == @bucket(b) and every at in 0..depth { digit_at(a, at) == digit_at(b, at) }
}

// A search for this hash comes to this slot's place.
spec fn Trees.is_on_way(self, slot: Int, hash: u64) -> Bool {
  @is_linked(slot) and @agree(@hash(slot), hash, @depth(slot))
}

spec fn Trees.is_above(self, upper: Int, lower: Int) -> Bool {
  upper != lower and @depth(upper) <= @depth(lower) and @is_on_way(upper, @hash(lower))
}

spec fn Trees.may_follow(self, parent: Int, digit: Int, child: Int) -> Bool {
  @is_no_slot(child)
    or (@depth(child) == @depth(parent) + 1
      and @is_on_way(parent, @hash(child))
      and digit_at(@hash(child), @depth(parent)) == digit)
}

// A slot that's as deep as a hash has digits shares its whole hash with any slot below it.
proof fn Trees.stays_shallow(self, upper: Int, lower: Int) {
  require @is_above(upper, lower)

  claim if @has_distinct_hashes() { @depth(upper) < digit_count }

  if @depth(upper) >= digit_count { digits_decide_route(@hash(upper), @hash(lower), 0) }
}

proof fn Trees.is_above_nothing(self, leaf: Int) {
  require @is_leaf(leaf)

  claim every other in 0..@nodes.size {
    if @is_linked(other) and other != leaf { not @is_above(leaf, other) }
  }
}

// The heir would be above just the slots that this one is, and below the same ones.
proof fn Trees.heir_fits_place(self, slot: Int, heir: Int) {
  require @is_on_way(slot, @hash(heir))

  claim every other in 0..@nodes.size {
    @agree(@hash(heir), @hash(other), @depth(slot)) == @is_on_way(slot, @hash(other))
  }

  claim every other in 0..@nodes.size {
    if @is_linked(other) and @depth(other) <= @depth(slot) {
      @is_on_way(other, @hash(heir)) == @is_on_way(other, @hash(slot))
    }
  }
}

// ---- Edges ----

// A search for this hash comes to this edge after this many steps.
spec fn Trees.leads_to(self, hash: u64, depth: Int, edge: Edge) -> Bool {
  match edge {
    :root(bucket) => depth == 0 and bucket == @bucket(hash)
    :child(parent, digit) => @is_on_way(parent, hash)
      and depth == @depth(parent) + 1
      and digit == digit_at(hash, depth - 1)
  }
}

spec fn Trees.target(self, edge: Edge) -> Int {
  match edge {
    :root(bucket) if bucket < @roots.size => @roots[bucket]
    :child(parent, digit) if parent < @nodes.size => @nodes[parent].children[digit]
    else => -1
  }
}

proof fn Trees.has_one_edge(self, slot: Int, edge: Edge) {
  require @is_linked(slot) and @leads_to(@hash(slot), @depth(slot), edge)

  claim every bucket, root in @roots {
    if root == slot { edge is :root(own) and own == bucket }
  }

  claim every parent in 0..@nodes.size {
    every digit in 0..fan_out {
      if @is_linked(parent) and @nodes[parent].children[digit] == slot {
        edge is :child(own, own_digit) and own == parent and own_digit == digit
      }
    }
  }
}

// No slot is at an empty edge or below it, and every edge above it is filled.
proof fn Trees.ends_the_way(self, hash: u64, depth: Int, edge: Edge) {
  require @leads_to(hash, depth, edge) and @is_no_slot(@target(edge))

  claim every other in 0..@nodes.size {
    if @is_linked(other) and @depth(other) >= depth { not @agree(@hash(other), hash, depth) }
  }

  claim every other in 0..@nodes.size {
    if @is_on_way(other, hash) {
      @depth(other) < depth
        and ((edge is :child(parent, _) and other == parent)
          or not @is_no_slot(@nodes[other].children[digit_at(hash, @depth(other))]))
    }
  }
}

// ---- Walks ----

spec fn Trees.is_walk(self, walk: Walk, hash: u64, depth: Int) -> Bool {
  @leads_to(hash, depth, walk.edge)
    and walk.slot == @target(walk.edge)
    and walk.route == route_at(hash, depth)
    and (@is_no_slot(walk.slot) or (@depth(walk.slot) == depth and @is_on_way(walk.slot, hash)))
}

// The walk hasn't ended, or gone deeper than this slot.
spec fn Trees.is_ahead(self, slot: Int, walk: Walk) -> Bool {
  not @is_no_slot(walk.slot) and @depth(walk.slot) <= @depth(slot)
}

proof fn Trees.step_keeps_course(self, walk: Walk, hash: u64, depth: Int) {
  require @is_walk(walk, hash, depth) and walk.slot < @nodes.size

  claim @is_walk(@step(walk), hash, depth + 1)
  claim every slot in 0..@nodes.size {
    if @hash(slot) == hash and slot != walk.slot and @is_ahead(slot, walk) {
      @is_ahead(slot, @step(walk))
    }
  }

  claim if @has_distinct_hashes() { depth < digit_count or @is_no_slot(@step(walk).slot) }

  if not @is_no_slot(@step(walk).slot) { @stays_shallow(walk.slot, @step(walk).slot) }
}
