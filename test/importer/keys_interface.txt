keys.stet
sealed Hidden
type KeyBytes = [u8; 16] where it != [it[0]; 16]
pub type Key { bytes: Hidden<KeyBytes> }
pub data WrongKeySize { size: Size }
pub WrongKeySize is Shown {
  fn text(self) -> Text
}
pub data BlankKey {}
pub BlankKey is Shown {
  fn text(self) -> Text
}
pub fn Key.new(bytes: [u8]) -> Key fails WrongKeySize | BlankKey
internal fn Key.digest(self, flow: [u8]) -> u64
internal fn Key.index_hash(self, dscp: u8, flow: [u8]) -> u64
internal fn Key.score(self, digest: u64, lane: Size) -> u64
