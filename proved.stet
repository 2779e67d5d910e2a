// Laws about whole calls, or several of them. This file is only here for its proofs, and users
// can't import it.

import siphash
import ./flows { FlowId }
import ./lanepicker { Dscp, Key, Picker, Placement }

// ---- Which lane `pick` gives ----

// The score that README.md describes, from the definition of SipHash. It mustn't call the hashes in
// keys.stet, since it's what checks them.
spec fn documented_score(key_bytes: [u8; 16], flow: [u8], lane: Int) -> u64 {
  digest = siphash.siphash_spec(key_bytes[..], flow, 2, 4)
  siphash.siphash_with_prefix_spec(key_bytes[..], digest ^ u64.wrap(lane), [], 1, 3)
}

spec fn wins_against(key_bytes: [u8; 16], flow: [u8], lane: Int, rival: Int) -> Bool {
  ours = documented_score(key_bytes, flow, lane)
  theirs = documented_score(key_bytes, flow, rival)
  ours > theirs or (ours == theirs and lane <= rival)
}

// So all of the key, and all of a flow of any size, go into the hash that decides the lane. A
// draining rival only competes if the winner is draining too.
pub proof fn the_highest_documented_score_wins(
  picker: Picker,
  key_bytes: [u8; 16],
  dscp: Dscp,
  flow: [u8],
  rival: Int,
) {
  require picker.has_key(Key.new(key_bytes))
  require picker.allows(dscp, rival) and picker.is_up(rival)

  claim picker.pick(dscp, flow) is some(lane)
    and if picker.is_draining(lane) {
      picker.is_draining(rival) and wins_against(key_bytes, flow, lane, rival)
    } else {
      picker.is_draining(rival) or wins_against(key_bytes, flow, lane, rival)
    }
}

// Nothing else affects the answer: not the class's number, the port's size or its history.
pub proof fn same_lanes_give_the_same_answer(
  a: Picker,
  a_class: Dscp,
  b: Picker,
  b_class: Dscp,
  flow: [u8],
) {
  require a.has_same_key(b)
  require every lane: Int { a.is_usable(a_class, lane) == b.is_usable(b_class, lane) }
  require every lane: Int {
    if a.is_usable(a_class, lane) { a.is_draining(lane) == b.is_draining(lane) }
  }

  claim a.pick(a_class, flow) == b.pick(b_class, flow)

  // a's answer is usable on b, so it can't rank above b's.
  prove if a.pick(a_class, flow) is some(lane) { b.is_usable(b_class, lane) }

  // The reverse holds too, and two different lanes never rank equally.
  prove if b.pick(b_class, flow) is some(lane) { a.is_usable(a_class, lane) }
}

// ---- Which flows a change of settings moves ----

// This covers any number of lanes, whether they went down or the class lost the right to them.
pub proof fn a_flow_keeps_a_lane_that_remains(
  before: Picker,
  after: Picker,
  dscp: Dscp,
  flow: [u8],
) {
  require before.has_same_key(after)
  require every lane: Int {
    if after.is_usable(dscp, lane) {
      before.is_usable(dscp, lane) and before.is_draining(lane) == after.is_draining(lane)
    }
  }

  claim if before.pick(dscp, flow) is some(lane) and after.is_usable(dscp, lane) {
    after.pick(dscp, flow) == lane
  }
}

pub fn taking_down_moves_only_its_flows(
  edit picker: Picker,
  lane: Int,
  dscp: Dscp,
  flow: [u8],
) -> Bool {
  require picker.has_lane(lane)

  claim succeeds and result

  before = picker.pick(dscp, flow)
  picker.take_down(lane)
  after = picker.pick(dscp, flow)
  after != lane and (after == before or before == lane)
}

pub fn bringing_up_moves_flows_only_to_it(
  edit picker: Picker,
  lane: Int,
  dscp: Dscp,
  flow: [u8],
) -> Bool {
  require picker.has_lane(lane)

  claim succeeds and result

  before = picker.pick(dscp, flow)
  picker.bring_up(lane)
  after = picker.pick(dscp, flow)
  after == before or after == lane
}

pub fn maintenance_leaves_no_trace(edit picker: Picker, lane: Int, dscp: Dscp, flow: [u8]) -> Bool {
  require picker.is_up(lane)

  claim succeeds and result

  before = picker.pick(dscp, flow)
  picker.take_down(lane)
  picker.bring_up(lane)
  picker.pick(dscp, flow) == before
}

pub fn draining_strands_no_flow_and_moves_only_its_own(
  edit picker: Picker,
  lane: Int,
  dscp: Dscp,
  flow: [u8],
) -> Bool {
  require picker.has_lane(lane)

  claim succeeds and result

  before = picker.pick(dscp, flow)
  picker.start_draining(lane)
  after = picker.pick(dscp, flow)
  (after is none) == (before is none) and (after == before or before == lane)
}

// A flow that moves has either lost its lane, or gone to one that the class didn't have before.
pub fn changing_a_class_moves_no_flow_needlessly(
  edit picker: Picker,
  dscp: Dscp,
  lanes: [Int],
  flow: [u8],
) -> Bool {
  require every lane in lanes { picker.has_lane(lane) }

  claim succeeds and result

  earlier = copy picker
  before = picker.pick(dscp, flow) else return true
  picker.set_allowed(dscp, lanes)
  after = picker.pick(dscp, flow)
  after == before or not lanes.has(before) or (after is some(now) and not earlier.allows(dscp, now))
}

pub fn changing_a_class_moves_no_other_class(
  edit picker: Picker,
  changed: Dscp,
  lanes: [Int],
  dscp: Dscp,
  flow: [u8],
) -> Bool {
  require dscp != changed
  require every lane in lanes { picker.has_lane(lane) }

  claim succeeds and result

  before = picker.pick(dscp, flow)
  picker.set_allowed(changed, lanes)
  picker.pick(dscp, flow) == before
}

// ---- Changing the key ----

// `twin` is any port that has the new key, the same usable lanes and the same drains, such as one
// that was just made.
pub fn a_new_key_answers_as_a_new_port_would(
  edit picker: Picker,
  key: Key,
  twin: Picker,
  dscp: Dscp,
  flow: [u8],
) -> Bool {
  proved require twin.has_key(key)
  proved require every lane: Int { twin.is_usable(dscp, lane) == picker.is_usable(dscp, lane) }
  proved require every lane: Int { twin.is_draining(lane) == picker.is_draining(lane) }

  claim succeeds and result

  picker.set_key(key)
  picker.pick(dscp, flow) == twin.pick(dscp, flow)
}

pub fn the_same_key_moves_nothing(edit picker: Picker, key: Key, dscp: Dscp, flow: [u8]) -> Bool {
  proved require picker.has_key(key)

  claim succeeds and result

  before = picker.pick(dscp, flow)
  picker.set_key(key)
  picker.pick(dscp, flow) == before
}

// It's judged by the settings from before the change, so a change that lost them can't pass.
pub fn a_new_key_strands_no_flow_and_opens_no_lane(
  edit picker: Picker,
  key: Key,
  dscp: Dscp,
  flow: [u8],
) -> Bool {
  claim succeeds and result

  earlier = copy picker
  picker.set_key(key)
  match picker.pick(dscp, flow) {
    some(lane) => earlier.allows(dscp, lane) and earlier.is_up(lane)
    none => earlier.pick(dscp, flow) is none
  }
}

// ---- Remembered flows ----

// It's judged by the settings from before the call.
pub fn placing_strands_no_flow_and_opens_no_lane(
  edit picker: Picker,
  dscp: Dscp,
  flow: [u8],
  time: Int,
  lane: Int,
) -> Bool {
  claim succeeds and result

  earlier = copy picker
  match picker.place(dscp, flow, time) {
    some(placement) => earlier.allows(dscp, placement.lane) and earlier.is_up(placement.lane)
    none => not earlier.allows(dscp, lane) or not earlier.is_up(lane)
  }
}

// What can be done to one flow.
pub type FlowCall = place(Int) | restore(Int, Int) | forget

// The other flow may differ only in its class, its size or one byte. It holds whether or not the
// call is refused.
pub fn no_flow_disturbs_another(
  edit picker: Picker,
  dscp: Dscp,
  flow: [u8],
  other_class: Dscp,
  other: [u8],
  call: FlowCall,
) {
  require dscp != other_class or flow != other

  claim picker.memory_of(dscp, flow) == (old picker).memory_of(dscp, flow)

  match call {
    :place(time) => _ = picker.place(other_class, other, time)
    :restore(lane, time) => _ = picker.restore(other_class, other, lane, time)
    :forget => picker.forget(other_class, other)
  }
}

// What can be done to a port's settings or its key.
pub type Change =
  | allow(Dscp, List<Int>)
  | take_down(Int)
  | bring_up(Int)
  | start_draining(Int)
  | stop_draining(Int)
  | set_key(Key)

fn make_change(edit picker: Picker, change: Change) {
  match change {
    :allow(dscp, lanes) => picker.set_allowed(dscp, lanes)
    :take_down(lane) => picker.take_down(lane)
    :bring_up(lane) => picker.bring_up(lane)
    :start_draining(lane) => picker.start_draining(lane)
    :stop_draining(lane) => picker.stop_draining(lane)
    :set_key(key) => picker.set_key(key)
  }
}

// It holds whether or not the change is refused.
pub fn no_change_touches_a_remembered_flow(edit picker: Picker, change: Change) {
  claim every id: FlowId { picker.recall(id) == (old picker).recall(id) }
  claim picker.room() == (old picker).room()

  make_change(edit picker, change)
}

// This uses only the answers that a caller sees, so it doesn't depend on what `recall` says.
pub fn a_running_flow_stays_while_its_lane_is_usable(
  edit picker: Picker,
  dscp: Dscp,
  flow: [u8],
  time: Int,
  change: Change,
  later: Int,
) -> Bool {
  claim succeeds and result

  first = picker.place(dscp, flow, time) else return true
  make_change(edit picker, change) catch _ {}
  if first.outcome == :unremembered or not picker.is_usable(dscp, first.lane) { return true }
  picker.place(dscp, flow, later) == Placement { lane: first.lane, outcome: :kept }
}

// ---- Restoring flows ----

// It holds for any flow that's remembered, even the one that's being restored, and whether or not
// the call is refused.
pub fn restoring_moves_and_loses_no_flow(
  edit picker: Picker,
  dscp: Dscp,
  flow: [u8],
  lane: Int,
  time: Int,
) -> Bool {
  claim every id: FlowId {
    if (old picker).recall(id) is some(was) {
      picker.recall(id) is some(now) and now.lane == was.lane
    }
  }

  picker.restore(dscp, flow, lane, time)
}

// This uses only a caller's answers. The change may be the one that makes the lane usable.
pub fn a_restored_flow_is_kept_exactly_if_its_lane_is_usable(
  edit picker: Picker,
  dscp: Dscp,
  flow: [u8],
  lane: Int,
  time: Int,
  change: Change,
  later: Int,
) -> Bool {
  require picker.has_lane(lane)

  claim succeeds and result

  if not picker.restore(dscp, flow, lane, time) { return true }
  make_change(edit picker, change) catch _ {}
  is_usable = picker.is_usable(dscp, lane)
  placement = picker.place(dscp, flow, later) else return not is_usable
  if is_usable { placement == Placement { lane, outcome: :kept } } else { placement.lane != lane }
}

// A flow that's placed, and then restored on the lane that it was given, is live as of both times.
// It holds in either order of the times, and however full the room is.
pub fn a_flow_is_not_idle_until_both_of_its_times_are(
  edit picker: Picker,
  dscp: Dscp,
  flow: [u8],
  placed_at: Int,
  restored_at: Int,
  cutoff: Int,
) -> Bool {
  require cutoff <= placed_at or cutoff <= restored_at

  claim succeeds and result

  first = picker.place(dscp, flow, placed_at) else return true
  if first.outcome == :unremembered { return true }
  _ = picker.restore(dscp, flow, first.lane, restored_at)
  picker.forget_before(cutoff)
  picker.place(dscp, flow, cutoff) == Placement { lane: first.lane, outcome: :kept }
}

// ---- Panics and hangs ----

// Each of these calls returns or is refused, whatever it's given. `must not panic` doesn't say so,
// since it lets a call panic on a `require` of its own. They're separate laws so that each call
// starts from any port, and not from one that another call has prepared.

pub fn making_a_key_never_panics_or_hangs(bytes: [u8]) -> Key {
  claim never panics
  claim terminates

  Key.new(bytes)
}

pub fn making_a_port_never_panics_or_hangs(key: Key, lane_count: Size, room: Size) -> Picker {
  claim never panics
  claim terminates

  Picker.new(key, lane_count, room)
}

pub fn changing_a_class_never_panics_or_hangs(edit picker: Picker, dscp: Dscp, lanes: [Int]) {
  claim never panics
  claim terminates

  picker.set_allowed(dscp, lanes)
}

pub fn taking_down_never_panics_or_hangs(edit picker: Picker, lane: Int) {
  claim never panics
  claim terminates

  picker.take_down(lane)
}

pub fn bringing_up_never_panics_or_hangs(edit picker: Picker, lane: Int) {
  claim never panics
  claim terminates

  picker.bring_up(lane)
}

pub fn starting_a_drain_never_panics_or_hangs(edit picker: Picker, lane: Int) {
  claim never panics
  claim terminates

  picker.start_draining(lane)
}

pub fn stopping_a_drain_never_panics_or_hangs(edit picker: Picker, lane: Int) {
  claim never panics
  claim terminates

  picker.stop_draining(lane)
}

pub fn changing_the_key_never_fails_panics_or_hangs(edit picker: Picker, key: Key) {
  claim succeeds
  claim never panics
  claim terminates

  picker.set_key(key)
}
