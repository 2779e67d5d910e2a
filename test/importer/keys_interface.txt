keys.stet
sealed Hidden
pub type Key { bytes: Hidden<[u8; 16]> }
pub data WrongKeySize { size: Size }
pub WrongKeySize is Shown {
  fn text(self) -> Text
}
pub fn Key.new(bytes: [u8]) -> Key fails WrongKeySize
internal fn Key.digest(self, flow: [u8]) -> u64
internal fn Key.score(self, digest: u64, lane: Size) -> u64
