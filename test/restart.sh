#!/bin/sh
# Copies README.md's restart into a new project, as a user would, and tests it there.
set -eu

package=$PWD
project=$(mktemp -d)
trap 'rm -rf "$project"' EXIT
cd "$project"
stet new . tool empty >/dev/null
stet add "$package" net/lanepicker >/dev/null

sed -n '/^### Restarting/,/^```$/p' "$package/README.md" | sed '1,/^```stet$/d; $d' >src/restart.stet

cat >src/restart.tests <<'END'
import net/lanepicker { Placement }
import system { FakeStdout }

with Console = FakeStdout.new()

const key_a: List<u8> = List.filled_by(16, i => u8(i))

fn call(source_port: Int) -> List<u8> {
  concat([[192, 0, 2, 1, 198, 51, 100, 7, 17], u16(source_port).be_bytes(), [0x13, 0x8c]])
}

fn running(source_port: Int, lane: Int) -> Running {
  Running { dscp: 46, flow: call(source_port), lane }
}

test "a bad record is reported, and the others are restored" {
  read_back = [running(40_000, 5), running(40_001, 8), running(40_002, 7)]
  var picker = restart(key_a, read_back, now: 0)
  expect Console.out.utf8_lossy() == "a flow wasn't restored: the port has no lane 8\n"
  expect picker.flow_count() == 2
  expect picker.place(46, call(40_000), 0) == Placement { lane: 5, outcome: :kept }
  expect picker.place(46, call(40_002), 0) == Placement { lane: 7, outcome: :kept }
}
END
stet test >test.log 2>&1 || { cat test.log >&2; exit 1; }
