// Compares the port with a plain model, through every kind of call. The model mustn't use the
// package's own code, since it's what checks it.

import lanepicker { BlankKey, Key, Picker, Placement }
import random
import siphash

// There are few lanes, classes, flows and times, so that steps often name the same ones.
const model_lane_count = 5

const model_flows: List<List<u8>> = [
  [],
  [0],
  [1],
  List.filled(40, u8(0)),
  List.filled(39, u8(0)) + [1],
  List.filled(41, u8(0)),
]

type ModelLane = Int where 0 <= it < model_lane_count
type ModelClass = Int where 0 <= it < 2
type ModelFlow = Int where 0 <= it < model_flows.size
type ModelTime = Int where -2 <= it < 8
type ModelRoom = Int where 0 <= it <= 10

type Step =
  | allow(ModelClass, List<ModelLane>)
  | down(ModelLane)
  | up(ModelLane)
  | drain(ModelLane)
  | stop_drain(ModelLane)
  | rekey([u8; 16])
  | place(ModelClass, ModelFlow, ModelTime)
  | restore(ModelClass, ModelFlow, ModelLane, ModelTime)
  | forget(ModelClass, ModelFlow)
  | forget_before(ModelTime)
  | forget_lane(ModelLane)

// Plain rendezvous hashing, straight from SipHash: rank the lanes, and take the first.
fn plain_pick(key: [u8; 16], flow: [u8], lanes: [Int]) -> Int? {
  digest = siphash.siphash(key, flow)
  lanes.sorted_by(lane => (~siphash.siphash13(key, digest ^ u64(lane), []), lane)).first()
}

data Remembered { lane: Int, time: Int }

type Model {
  key: [u8; 16],
  room: Int,
  allowed: [Set<Int>; 2] = [Set(), Set()],
  down: Set<Int> = Set(),
  draining: Set<Int> = Set(),
  flows: Map<(Int, List<u8>), Remembered> = Map(),
}

fn Model.pick(self, dscp: Int, flow: [u8]) -> Int? {
  usable = @allowed[dscp].difference(@down)
  if @draining.has_all(usable) { return plain_pick(@key, flow, usable.keys()) }
  plain_pick(@key, flow, usable.difference(@draining).keys())
}

fn Model.place(edit self, dscp: Int, flow: List<u8>, time: Int) -> Placement? {
  choice = try @pick(dscp, flow)
  if edit @flows.get((dscp, flow)) is some(remembered) {
    remembered.time = max(remembered.time, time)
    if @allowed[dscp].has(remembered.lane) and not @down.has(remembered.lane) {
      return Placement { lane: remembered.lane, outcome: :kept }
    }

    remembered.lane = choice
    return Placement { lane: choice, outcome: :moved }
  }

  if @flows.size == @room or flow.size > 40 {
    return Placement { lane: choice, outcome: :unremembered }
  }

  @flows[(dscp, flow)] = Remembered { lane: choice, time }
  Placement { lane: choice, outcome: :new }
}

fn Model.restore(edit self, dscp: Int, flow: List<u8>, lane: Int, time: Int) -> Bool {
  if edit @flows.get((dscp, flow)) is some(remembered) {
    if remembered.lane != lane { return false }
    remembered.time = max(remembered.time, time)
    return true
  }

  if @flows.size == @room or flow.size > 40 { return false }
  @flows[(dscp, flow)] = Remembered { lane, time }
  true
}

fn Model.forget_where(edit self, passes: fn(Remembered) -> Bool) -> Int {
  count = @flows.count((_, remembered) => passes(remembered))
  @flows.retain((_, remembered) => not passes(remembered))
  count
}

// Returns none for blank bytes, once it has seen them refused.
fn key_unless_blank(bytes: [u8; 16]) -> Key? {
  if bytes.min() != bytes.max() { return Key.new(bytes) }
  expect Key.new(bytes) fails BlankKey {}
  none
}

fn take_step(edit picker: Picker, edit model: Model, step: Step) {
  match step {
    :allow(dscp, given) => {
      lanes = given.map(lane => Int(lane))
      picker.set_allowed(dscp, lanes)
      model.allowed[dscp] = Set.of(lanes)
    }
    :down(lane) => {
      picker.take_down(lane)
      model.down.add(lane)
    }
    :up(lane) => {
      picker.bring_up(lane)
      model.down.retain(each => each != lane)
    }
    :drain(lane) => {
      picker.start_draining(lane)
      model.draining.add(lane)
    }
    :stop_drain(lane) => {
      picker.stop_draining(lane)
      model.draining.retain(each => each != lane)
    }
    :rekey(bytes) => if key_unless_blank(bytes) is some(new_key) {
      picker.set_key(new_key)
      model.key = bytes
    }
    :place(dscp, at, time) => {
      expect picker.place(dscp, model_flows[at], time) == model.place(dscp, model_flows[at], time)
    }
    :restore(dscp, at, lane, time) => {
      flow = model_flows[at]
      expect picker.restore(dscp, flow, lane, time) == model.restore(dscp, flow, lane, time)
    }
    :forget(dscp, at) => {
      was_remembered = model.flows.swap_remove((dscp, model_flows[at])) is not none
      expect picker.forget(dscp, model_flows[at]) == was_remembered
    }
    :forget_before(time) => {
      expect picker.forget_before(time) == model.forget_where(each => each.time < time)
    }
    :forget_lane(lane) => {
      expect picker.forget_lane(lane) == model.forget_where(each => each.lane == lane)
    }
  }
}

fn expect_agreement(key: [u8; 16], room: Size, flow: [u8], steps: [Step]) {
  var picker = Picker.new(key_unless_blank(key) else return, model_lane_count, room)
  var model = Model { key, room }
  for step in steps {
    take_step(edit picker, edit model, step)
    for dscp in 0..2 { expect picker.pick(dscp, flow) == model.pick(dscp, flow) }
    expect picker.flow_count() == model.flows.size
    for lane in 0..model_lane_count {
      expect picker.flow_count_on(lane) == model.flows.count((_, each) => each.lane == lane)
      expect picker.is_draining(lane) == model.draining.has(lane)
    }
  }
}

test "it agrees with a plain model" (
  key: [u8; 16],
  room: ModelRoom,
  flow: List<u8>,
  steps: List<Step>,
) {
  expect_agreement(key, room, flow, steps)
}

// Most of these steps place a flow, since a generated list seldom fills the room or moves a flow.
fn busy_step(edit rng: random.Rng) -> Step {
  dscp = rng.below(2)
  lane = rng.below(model_lane_count)
  flow = rng.below(model_flows.size)
  time = rng.below(10) - 2
  match rng.below(35) {
    0 => :allow(dscp, List.filled_by(rng.below(6), _ => ModelLane(rng.below(model_lane_count))))
    1 => :down(lane)
    2 | 3 => :up(lane)
    4 => :drain(lane)
    5 => :stop_drain(lane)
    6 => :rekey([u8(flow), u8(lane), 9, 9, 9, 9, 9, 9, 9, 9, 9, 9, 9, 9, 9, 9])
    7 => :forget_before(time)
    8 => :forget_lane(lane)
    9 | 10 => :forget(dscp, flow)
    11..=15 => :restore(dscp, flow, lane, time)
    else => :place(dscp, flow, time)
  }
}

test "it agrees with a plain model through a long, busy run" {
  room = each(0, 1, 4, 10)
  var rng = random.new(u64(room))
  steps = List.filled_by(5000, _ => busy_step(edit rng))
  expect_agreement([1, 2, 3, 4, 5, 6, 7, 8, 9, 10, 11, 12, 13, 14, 15, 16], room, "flow", steps)
}
