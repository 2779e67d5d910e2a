// Returns the slots that a search of this bucket tries, in order.
fn Chains.walk(self, bucket: Size) -> List<Size> {
  var tried = List<Size>()
  _ = @find(bucket, slot => {
    tried.push(slot)
    false
  })

  tried
}

test "a chain is in order, wherever a slot joins or leaves it" {
  var chains = Chains.new(bucket_count: 2, slot_count: 6)
  for slot in [3, 1, 5, 2] { chains.link(slot, 1) }
  chains.link(4, 0)
  expect chains.walk(0) == [4] and chains.walk(1) == [1, 2, 3, 5]
  expect chains.find(1, slot => slot > 2) == 3

  for slot in [1, 3, 5, 0] { chains.unlink(slot) }
  expect chains.walk(0) == [4] and chains.walk(1) == [2]
}

type Slot = Int where 0 <= it < 6
type Bucket = Int where 0 <= it < 2

test "each chain holds exactly its bucket's slots" (moves: List<(Slot, Bucket?)>) {
  var chains = Chains.new(bucket_count: 2, slot_count: 6), model = Map<Int, Int>()
  for (slot, destination) in moves {
    chains.unlink(slot)
    model.swap_remove(slot)
    if destination is some(bucket) {
      chains.link(slot, bucket)
      model[slot] = bucket
    }

    for bucket in 0..2 {
      expected = model.filter((_, its) => its == bucket).keys().sorted()
      expect chains.walk(bucket).map(each => Int(each)) == expected
    }
  }
}
