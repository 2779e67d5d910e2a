#!/bin/sh
# Copies README.md's restart into a new project, as a user would, and tests it there.
set -eu

. test/shared/new_project.sh

sed -n '/^### Restarting/,/^```$/p' "$package/README.md" | sed '1,/^```stet$/d; $d' >src/main.stet

cat >src/main.tests <<'END'
import net/lanepicker { Placement }
import system { FakeStdout }

with Console = FakeStdout.new()

const key_a: List<u8> = List.filled_by(16, i => u8(i))

fn call(source_port: Int) -> List<u8> {
  concat([[192, 0, 2, 1, 198, 51, 100, 7, 17], u16(source_port).be_bytes(), [0x13, 0x8c]])
}

fn running(source_port: Int, lane: Int) -> Running {
  Running { dscp: 46, flow: call(source_port), lane }
}

test "a bad record is reported, and the others are restored" {
  read_back = [running(40_000, 5), running(40_001, 8), running(40_002, 7)]
  var picker = restart(key_a, down: [6], draining: [7], read_back, now: 0)
  expect Console.out.utf8_lossy() == "a flow wasn't restored: the port has no lane 8\n"
  expect picker.flow_count() == 2 and not picker.is_up(6) and picker.is_draining(7)
  expect picker.place(46, call(40_000), 0) == Placement { lane: 5, outcome: :kept }
  expect picker.place(46, call(40_001), 0) == Placement { lane: 5, outcome: :new }
  expect picker.place(46, call(40_002), 0) == Placement { lane: 7, outcome: :kept }
}

// These include lanes that the port doesn't have, and flows that are too long or come twice.
type Lane = Int where -2 <= it < 10
type FlowSize = Int where 37 <= it < 43

test "whatever is read back, each record is either reloaded or reported" (
  down_lanes: List<Lane>,
  draining_lanes: List<Lane>,
  flows: List<(FlowSize, Lane)>,
) {
  down = down_lanes.map(lane => Int(lane))
  draining = draining_lanes.map(lane => Int(lane))
  read_back = flows.map(((size, lane)) => Running { dscp: 46, flow: List.filled(size, 0), lane })
  var picker = restart(key_a, down, draining, read_back, now: 0)

  var kept = Map<Int, Int>(), bad = (down + draining).count(lane => not (0 <= lane < 8))
  for (size, lane) in flows {
    if size > 40 or not (0 <= lane < 8) or kept.get_or_insert(size, lane) != lane { bad += 1 }
  }

  expect Console.out.count(byte => byte == '\n') == bad
  expect picker.flow_count() == kept.size
  for lane in 0..8 {
    expect picker.flow_count_on(lane) == kept.count((_, its) => its == lane)
    expect picker.is_up(lane) != down.has(lane) and picker.is_draining(lane) == draining.has(lane)
  }

  for flow in read_back {
    if picker.place(46, flow.flow, 0) is some(placement) { expect not down.has(placement.lane) }
  }
}
END
stet test >test.log 2>&1 || fail "$(cat test.log)"
