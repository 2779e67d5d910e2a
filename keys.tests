fn counting_bytes(size: Size) -> List<u8> { List.filled_by(size, i => u8(i)) }

fn refusal(key_bytes: [u8]) -> Text? {
  _ = Key.new(key_bytes) catch e { return "{e}" }
  none
}

test "a key has exactly 16 bytes" {
  size = each(0, 15, 17, 32)
  expect Key.new(counting_bytes(size)) fails WrongKeySize { size: reported } and reported == size
}

expect "{WrongKeySize { size: 32 }}" == "a key has 16 bytes, not 32"

test "a key's bytes can't all be the same, whatever their value" {
  for value in 0..256 { expect Key.new(List.filled(16, u8(value))) fails BlankKey {} }
}

test "a blank key is refused, and its size is checked first" {
  expect refusal([0x00; 16]) == "a key's 16 bytes can't all be the same"
  expect refusal([0xff; 16]) == "a key's 16 bytes can't all be the same"
  expect refusal([0xa5; 16]) == "a key's 16 bytes can't all be the same"
  expect refusal([0x00; 15]) == "a key has 16 bytes, not 15"
  expect refusal([0xff; 17]) == "a key has 16 bytes, not 17"
}

test "one byte that differs is enough for a key, wherever it is" {
  for value in 0..256 {
    for at in 0..16 {
      var bytes = List.filled(16, u8(value))
      bytes[at] ^= 1
      expect Key.new(bytes) succeeds
    }
  }
}

test "a digest matches the SipHash authors' test vectors" {
  key = Key.new(counting_bytes(16))
  expect key.digest([]) == 0x726f_db47_dd0e_0e31
  expect key.digest(counting_bytes(15)) == 0xa129_ca61_49be_45e5
}

// The expected scores came from a separate implementation of SipHash-1-3, in Python.
test "scores are the same in every release" {
  key = Key.new(counting_bytes(16))
  digest: u64 = 0xa129_ca61_49be_45e5
  expect key.score(digest, 0) == 0x1878_18a1_278a_9ba1
  expect key.score(digest, 1) == 0xba3f_51a1_f9d9_a5ac
  expect key.score(digest, 70_000) == 0xbfb8_f001_e38d_9a6e
}
