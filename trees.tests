// Returns the slots that a search tries, in order.
fn Trees.walk(self, hashes: [u64; 2]) -> List<Int> {
  var tried = List<Int>()
  _ = @find(hashes, slot => {
    tried.push(slot)
    false
  })

  tried
}

// With two buckets, hashes from here up are in the second.
const upper_half: u64 = 1 << 63

test "a search passes only the slots that are on its way, and a leaf fills a gap" {
  var trees = Trees.new(bucket_count: 2, slot_count: 5)
  for slot, hash in [u64(0), 1, 2, 4, 7] { trees.link(slot, [hash, hash]) }
  expect trees.walk([4, upper_half]) == [0, 1, 3]
  expect trees.walk([7, upper_half]) == [0, 1, 4]
  expect trees.walk([2, upper_half]) == [0, 2]
  expect trees.find([upper_half, 7], slot => slot > 0) == 1

  trees.unlink(0)
  expect trees.walk([7, upper_half]) == [3, 1, 4]
  expect trees.walk([2, upper_half]) == [3, 2]

  trees.clear()
  expect trees.walk([7, 2]).is_empty()
}

test "a slot goes where the walk is shorter, and the two walks alternate" {
  var trees = Trees.new(bucket_count: 2, slot_count: 4)
  for slot in 0..4 { trees.link(slot, [0, upper_half]) }
  expect trees.walk([0, upper_half]) == [0, 1, 2, 3]
  expect trees.walk([upper_half, 0]) == [1, 0, 3, 2]
}

// This is the limit that README.md gives.
expect max_search_steps == 84

test "hashes that are chosen to share the longest way still part at their last digit" {
  var trees = Trees.new(bucket_count: 1, slot_count: 2000)
  hashes = List.filled_by(digit_count, at => u64(3).pow(at)) + List.filled_by(1959, i => u64(i) * 6)
  for slot, hash in hashes { trees.link(slot, [hash, hash]) }
  expect trees.walk([0, 0]).size == max_search_steps
  for hash in hashes { expect trees.walk([hash, hash]).size <= max_search_steps }
}

test "slots that all have one hash are all found" {
  var trees = Trees.new(bucket_count: 7, slot_count: 100)
  for slot in 0..100 { trees.link(slot, [9, 9]) }
  for slot in 0..100 by 2 { trees.unlink(slot) }
  expect Set.of(trees.walk([9, 9])) == Set.of(List.filled_by(50, i => 2 * i + 1))
}

type Slot = Int where 0 <= it < 8
type SmallHash = u64 where it < 12

test "a search tries each slot that has either hash, and none that's unlinked" (
  moves: List<(Slot, (SmallHash, SmallHash)?)>,
) {
  var trees = Trees.new(bucket_count: 2, slot_count: 8), model = Map<Int, [u64; 2]>()
  for (slot, offer) in moves {
    if model.swap_remove(slot) is not none { trees.unlink(slot) }
    if offer is some((first, second)) {
      model[slot] = [first, upper_half * (second % 2) + second]
      trees.link(slot, model[slot])
    }

    for linked, hashes in model {
      expect trees.walk(hashes).has(linked) and trees.has_hash_among(linked, hashes)
      expect trees.walk(hashes).all(tried => model.has(tried))
    }
  }
}
