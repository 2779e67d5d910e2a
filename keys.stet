// The secret key, and the hashes that are made with it. Keep this module small, since it's the only
// Stet code that can read a key. test/importer.sh fails if it offers anything new to other code.
//
// `digest` and `score` decide the lanes, so any change to either moves most of the flows on every
// port whose firmware is upgraded. No lane depends on `index_hash`, which is free to change.

import siphash

sealed Hidden

// The rule is in the type, so that no later way of making a key can skip it.
type KeyBytes = [u8; 16] where it != [it[0]; 16]

// The secret that decides which flows go to which lanes. Other Stet code can't read it back or
// print it, but it's in memory in the clear, and is never wiped.
pub type Key { bytes: Hidden<KeyBytes> }

pub data WrongKeySize { size: Size }

pub WrongKeySize is Shown {
  fn text(self) -> Text { "a key has 16 bytes, not {@size}" }
}

// Storage that was never written reads as one byte repeated, which is a key that anyone can guess.
pub data BlankKey {}

pub BlankKey is Shown {
  fn text(self) -> Text { "a key's 16 bytes can't all be the same" }
}

// Makes a key from 16 bytes, which have to be unpredictable to anyone who can send traffic.
pub fn Key.new(bytes: [u8]) -> Key fails WrongKeySize | BlankKey {
  claim (fails WrongKeySize) == (bytes.size != 16)
  claim (fails BlankKey) == (bytes.size == 16 and every i in 1..16 { bytes[i] == bytes[i - 1] })
  claim if fails WrongKeySize { size } { size == bytes.size }

  if bytes.size != 16 { fail WrongKeySize { size: bytes.size } }
  if bytes.all(byte => byte == bytes[0]) { fail BlankKey {} }
  var array = [u8(0); 16]
  array[..].copy_from(bytes)
  Key { bytes: Hidden(array) }
}

// Hashes a flow once, so that the cost of scoring a lane doesn't grow with the flow's size. It's
// keyed too, or an attacker could search for flows that share a digest, and so a lane.
internal fn Key.digest(self, flow: [u8]) -> u64 { siphash.siphash(reveal @bytes, flow) }

// Hashes a flow and its class for the table of remembered flows.
internal fn Key.index_hash(self, dscp: u8, flow: [u8]) -> u64 {
  siphash.siphash13(reveal @bytes, u64(dscp), flow)
}

// Returns a lane's score for the flow that has this digest.
internal fn Key.score(self, digest: u64, lane: Size) -> u64 {
  siphash.siphash13(reveal @bytes, digest ^ u64(lane), [])
}

// Orders the lanes for a flow. Only the key and the flow decide the order, which is why a change to
// one lane can't move a flow between two others.
internal spec fn Key.ranks_no_lower(self, digest: u64, lane: Int, rival: Int) -> Bool {
  if Size.of(lane) is none or Size.of(rival) is none { return false }
  ours = @score(digest, lane)
  theirs = @score(digest, rival)
  ours > theirs or (ours == theirs and lane <= rival)
}
