import net/lanepicker
pub type Key = keys.Key
pub type WrongKeySize = keys.WrongKeySize
pub type BlankKey = keys.BlankKey
pub type Dscp = Int where 0 <= it < class_count
pub data NoSuchLane { lane: Int }
pub NoSuchLane is Shown
pub type Outcome =
pub data Placement { lane: Int, outcome: Outcome }
pub type Picker { flows: Table, up: List<Bool>, draining: List<Bool>, allowed: List<List<Int>> }
pub fn Picker.new(key: Key, lane_count: Size, room: Size = 0) -> Picker
pub fn Picker.has_lane(self, lane: Int) -> Bool
pub fn Picker.is_up(self, lane: Int) -> Bool
pub fn Picker.is_draining(self, lane: Int) -> Bool
pub fn Picker.allows(self, dscp: Dscp, lane: Int) -> Bool
pub fn Picker.is_usable(self, dscp: Dscp, lane: Int) -> Bool
pub fn Picker.set_allowed(edit self, dscp: Dscp, lanes: [Int]) fails NoSuchLane
pub fn Picker.take_down(edit self, lane: Int) fails NoSuchLane
pub fn Picker.bring_up(edit self, lane: Int) fails NoSuchLane
pub fn Picker.start_draining(edit self, lane: Int) fails NoSuchLane
pub fn Picker.stop_draining(edit self, lane: Int) fails NoSuchLane
pub fn Picker.set_key(edit self, key: Key)
pub fn Picker.pick(self, dscp: Dscp, flow: [u8]) -> Int?
pub fn Picker.place(edit self, dscp: Dscp, flow: [u8], time: Int) -> Placement?
pub fn Picker.restore(edit self, dscp: Dscp, flow: [u8], lane: Int, time: Int) -> Bool fails NoSuchLane
pub fn Picker.forget(edit self, dscp: Dscp, flow: [u8]) -> ignorable Bool
pub fn Picker.forget_before(edit self, time: Int) -> ignorable Size
pub fn Picker.forget_lane(edit self, lane: Int) -> ignorable Size fails NoSuchLane
pub fn Picker.flow_count(self) -> Size
pub fn Picker.flow_count_on(self, lane: Int) -> Size
pub type Key { bytes: Hidden<KeyBytes> }
pub data WrongKeySize { size: Size }
pub WrongKeySize is Shown
pub data BlankKey {}
pub BlankKey is Shown
pub fn Key.new(bytes: [u8]) -> Key fails WrongKeySize | BlankKey
