// The index of a hash table that never allocates. Each of a fixed number of slots may be linked
// under a 64-bit hash, and the slots of each bucket form a digital search tree. A *walk* starts at
// the root of a hash's bucket. At each slot it takes a *step* down, to the child that's named by
// the hash's next *digit* in base 3, lowest first.
//
// An attacker who can time searches can find hashes that share a bucket, but each further digit
// that they share takes three times as many tries. So that it takes nine times as many, a slot is
// offered two hashes, and goes where the walk is shorter. A *search* takes both walks.

// Most of the spec functions, and all the lemmas.
part proofs/trees

// With three children, a node takes 32 bytes, which is half a cache line.
const fan_out = 3

// A hash has this many digits, since 3^41 is the first power of 3 that's over 2^64.
const digit_count = 41

// Unless two slots share a whole hash, a walk passes at most a root and a slot for each digit.
const max_walk_steps = digit_count + 1
const max_search_steps = 2 * max_walk_steps

type Digit = Int where 0 <= it < fan_out

// A slot that isn't linked has no use for its node.
type Node { hash: u64, children: [Size; fan_out] }

// A place that holds a slot's number. An empty one holds `nodes.size`, which is no slot's number.
type Edge = root(Size) | child(Size, Digit)

// `roots` is indexed by bucket, and `nodes` by slot. `shape` has each slot's depth, for the proofs.
internal type Trees { roots: List<Size>, nodes: List<Node>, shape: ProofOnly<Shape> }
  where roots.size > 0
  claim @shape.depths.size == @nodes.size
  claim every depth in @shape.depths { depth < @shape.height }

  // An edge holds only a slot whose hash leads there.
  claim every bucket, slot in @roots {
    @is_no_slot(slot) or (@is_linked(slot) and @depth(slot) == 0 and @bucket(@hash(slot)) == bucket)
  }

  claim every parent in 0..@nodes.size {
    every digit in 0..fan_out {
      if @is_linked(parent) { @may_follow(parent, digit, @nodes[parent].children[digit]) }
    }
  }

  // No edge is empty on the way to a linked slot, and no other slot has its place.
  claim every slot in 0..@nodes.size {
    if @is_linked(slot) { not @is_no_slot(@roots[@bucket(@hash(slot))]) }
  }

  claim every upper in 0..@nodes.size {
    every lower in 0..@nodes.size {
      if @is_above(upper, lower) {
        @depth(upper) < @depth(lower)
          and not @is_no_slot(@nodes[upper].children[digit_at(@hash(lower), @depth(upper))])
      }
    }
  }

internal fn Trees.new(bucket_count: Size, slot_count: Size) -> Trees {
  require bucket_count > 0

  claim result.slot_count() == slot_count
  claim every slot in 0..slot_count { not result.is_linked(slot) }

  Trees {
    roots: List.filled(bucket_count, slot_count),
    nodes: List.filled(slot_count, Node { hash: 0, children: [slot_count; fan_out] }),
    shape: proof_only(empty_shape(slot_count)),
  }
}

// Unlinks every slot.
internal fn Trees.clear(edit self) {
  claim @slot_count() == (old self).slot_count()
  claim every slot in 0..@slot_count() { not @is_linked(slot) }

  @roots.fill(@nodes.size)
  @shape = proof_only(empty_shape(@nodes.size))
}

internal fn Trees.slot_count(self) -> Size { @nodes.size }

// Tells a slot's number from what an empty edge holds.
fn Trees.is_slot(self, number: Size) -> Bool { number < @nodes.size }

internal fn Trees.has_hash_among(self, slot: Size, hashes: [u64; 2]) -> Bool {
  require slot < @slot_count()

  @nodes[slot].hash == hashes[0] or @nodes[slot].hash == hashes[1]
}

// How far a walk has got. It's at `edge`, which holds `slot`, and `route` has the digits to come.
type Walk { edge: Edge, slot: Size, route: u64 }

fn Trees.start(self, hash: u64) -> Walk {
  claim @is_walk(result, hash, 0)

  bucket = Int(hash.mul_high(u64(@roots.size)))
  Walk { edge: :root(bucket), slot: @roots[bucket], route: hash }
}

fn Trees.step(self, walk: Walk) -> Walk {
  require walk.slot < @slot_count()

  digit = Int(walk.route % fan_out)
  Walk {
    edge: :child(walk.slot, digit),
    slot: @nodes[walk.slot].children[digit],
    route: walk.route / fan_out,
  }
}

// Returns a slot that passes the test, and tries every one that's under either hash before it gives
// up. The two walks alternate, so that the processor can wait for the memory of both at once.
internal fn Trees.find(self, hashes: [u64; 2], passes: fn(Size) -> Bool) -> Size? {
  claim if @has_distinct_hashes() { Trees.step.calls.size <= max_search_steps }

  var first = @start(hashes[0]), second = @start(hashes[1])
  spec var depth = 0
  while @is_slot(first.slot) or @is_slot(second.slot) {
    invariant @is_no_slot(first.slot) or @is_walk(first, hashes[0], depth)
    invariant @is_no_slot(second.slot) or @is_walk(second, hashes[1], depth)
    invariant every slot in 0..@nodes.size {
      if @is_linked(slot) and passes(slot) {
        (@hash(slot) != hashes[0] or @is_ahead(slot, first))
          and (@hash(slot) != hashes[1] or @is_ahead(slot, second))
      }
    }

    invariant if @has_distinct_hashes() {
      depth <= digit_count + Int(@is_no_slot(first.slot) and @is_no_slot(second.slot))
        and Trees.step.calls.size <= 2 * depth
    }

    decreases @shape.height - depth

    if @is_slot(first.slot) {
      if passes(first.slot) { return first.slot }
      proof @step_keeps_course(first, hashes[0], depth)
      first = @step(first)
    }

    if @is_slot(second.slot) {
      if passes(second.slot) { return second.slot }
      proof @step_keeps_course(second, hashes[1], depth)
      second = @step(second)
    }

    spec depth += 1
  }

  none
}

// Links a slot under whichever hash comes to an empty edge sooner.
internal fn Trees.link(edit self, slot: Size, hashes: [u64; 2]) {
  require slot < @slot_count()
  proved require not @is_linked(slot)

  claim @is_under(slot, hashes) and @matches_except_at(old self, slot)
  claim if (old self).has_distinct_hashes() { Trees.step.calls.size <= max_search_steps }

  var first = @start(hashes[0]), second = @start(hashes[1])
  spec var depth = 0
  while @is_slot(first.slot) and @is_slot(second.slot) {
    // The walks keep level, so the first to end is the shorter.
    invariant @is_walk(first, hashes[0], depth) and @is_walk(second, hashes[1], depth)
    invariant if @has_distinct_hashes() {
      depth <= digit_count + Int(@is_no_slot(first.slot)) and Trees.step.calls.size <= 2 * depth
    }

    decreases @shape.height - depth

    proof @step_keeps_course(first, hashes[0], depth)
    proof @step_keeps_course(second, hashes[1], depth)
    first = @step(first)
    second = @step(second)
    spec depth += 1
  }

  if @is_slot(first.slot) {
    @link_leaf(slot, hashes[1], second.edge)
  } else {
    @link_leaf(slot, hashes[0], first.edge)
  }
}

// Links a slot at the empty edge where its hash's walk ends.
fn Trees.link_leaf(edit self, slot: Size, hash: u64, edge: Edge) {
  spec depth = if edge is :child(parent, _) { (old self).depth(parent) + 1 } else { 0 }

  require slot < @slot_count()
  proved require not @is_linked(slot)
    and @leads_to(hash, depth, edge)
    and @is_no_slot(@target(edge))

  claim @is_linked(slot) and @hash(slot) == hash and @matches_except_at(old self, slot)

  proof @ends_the_way(hash, depth, edge)
  @nodes[slot] = Node { hash, children: [@nodes.size; fan_out] }
  point(edit @roots, edit @nodes, edge, slot)
  @shape = proof_only(@shape.with_depth(slot, depth))
}

// Takes a slot out. A leaf from below it takes its place, so no slot goes deeper.
internal fn Trees.unlink(edit self, slot: Size) {
  require slot < @slot_count()
  proved require @is_linked(slot)

  claim not @is_linked(slot) and @matches_except_at(old self, slot)
  claim if (old self).has_distinct_hashes() { Trees.step.calls.size <= max_search_steps }

  leaf = @leaf_below(slot)
  @unlink_leaf(leaf)
  if leaf != slot { @give_place(slot, leaf) }
}

// Returns any leaf below a slot, or the slot itself if it's a leaf.
fn Trees.leaf_below(self, slot: Size) -> Size {
  require slot < @slot_count()
  proved require @is_linked(slot)

  claim @is_leaf(result) and @is_on_way(slot, @hash(result))
  claim if @has_distinct_hashes() { result == slot or @depth(result) < max_walk_steps }

  // Any child will do. An empty edge holds a higher number than any slot, so `min` finds a child if
  // there is one, without testing each.
  var leaf = slot
  while @nodes[leaf].children.min() is some(child) and @is_slot(child) {
    invariant @depth(slot) <= @depth(leaf) and @is_on_way(slot, @hash(leaf))
    decreases @shape.height - @depth(leaf)

    proof @stays_shallow(leaf, child)
    leaf = child
  }

  leaf
}

// Returns the edge that holds a slot. Nodes don't record their parents, so it walks from the root.
fn Trees.edge_to(self, slot: Size) -> Edge {
  require slot < @slot_count()
  proved require @is_linked(slot)

  claim @leads_to(@hash(slot), @depth(slot), result) and @target(result) == slot
  claim if @has_distinct_hashes() { Trees.step.calls.size <= max_walk_steps }

  var walk = @start(@nodes[slot].hash)
  spec var depth = 0
  while walk.slot != slot {
    invariant @is_walk(walk, @hash(slot), depth) and @is_ahead(slot, walk)
    invariant if @has_distinct_hashes() { depth <= digit_count and Trees.step.calls.size <= depth }
    decreases @depth(slot) - depth

    proof @step_keeps_course(walk, @hash(slot), depth)
    walk = @step(walk)
    spec depth += 1
  }

  walk.edge
}

fn Trees.unlink_leaf(edit self, leaf: Size) {
  require leaf < @slot_count()
  proved require @is_leaf(leaf)

  claim @shape.depths == (old @shape.depths).with_item_at(leaf, unlinked)
  claim @roots.size == old @roots.size
  claim every slot in 0..@nodes.size { @hash(slot) == (old self).hash(slot) }
  claim if (old self).has_distinct_hashes() { Trees.step.calls.size <= max_walk_steps }

  edge = @edge_to(leaf)
  proof @has_one_edge(leaf, edge)
  proof @is_above_nothing(leaf)
  point(edit @roots, edit @nodes, edge, @nodes.size)
  @shape = proof_only(@shape.with_depth(leaf, unlinked))
}

// Unlinks a slot, and links its heir there, under the hash that the heir had.
fn Trees.give_place(edit self, slot: Size, heir: Size) {
  require slot < @slot_count() and heir < @slot_count()
  proved require not @is_linked(heir) and @is_on_way(slot, @hash(heir))

  claim @shape.depths
    == (old @shape.depths).with_item_at(heir, (old self).depth(slot)).with_item_at(slot, unlinked)
  claim every each in 0..@nodes.size { @hash(each) == (old self).hash(each) }
  claim if (old self).has_distinct_hashes() { Trees.step.calls.size <= max_walk_steps }

  proof @heir_fits_place(slot, heir)
  edge = @edge_to(slot)
  proof @has_one_edge(slot, edge)
  @nodes[heir].children = @nodes[slot].children
  point(edit @roots, edit @nodes, edge, heir)
  @shape = proof_only(@shape.with_depth(heir, @shape.depths[slot]).with_depth(slot, unlinked))
}

// Makes an edge hold a slot, or no slot. It's called partway through a change, while Trees' claims
// don't hold, and `self` can't be passed on until they do again. So it takes just these fields.
fn point(edit roots: [Size], edit nodes: [Node], edge: Edge, slot: Size) {
  require match edge {
    :root(bucket) => bucket < roots.size
    :child(parent, _) => parent < nodes.size
  }

  match edge {
    :root(bucket) => roots[bucket] = slot
    :child(parent, digit) => nodes[parent].children[digit] = slot
  }
}

// These are the terms of the claims that other modules rely on.

internal spec fn Trees.is_linked(self, slot: Int) -> Bool { @depth(slot) >= 0 }

internal spec fn Trees.is_under(self, slot: Int, hashes: [u64; 2]) -> Bool {
  @is_linked(slot) and (@hash(slot) == hashes[0] or @hash(slot) == hashes[1])
}

spec fn Trees.has_distinct_hashes(self) -> Bool {
  every later in 0..@nodes.size {
    every slot in 0..later {
      if @is_linked(slot) and @is_linked(later) { @hash(slot) != @hash(later) }
    }
  }
}

internal spec fn Trees.matches_except_at(self, other: Trees, changed: Int) -> Bool {
  @nodes.size == other.nodes.size and every slot in 0..@nodes.size {
    slot == changed
      or (@is_linked(slot) == other.is_linked(slot) and @hash(slot) == other.hash(slot))
  }
}
