#!/bin/sh
# Adds this package to a new project, and checks from there that the key can't be read back, and
# that choosing a lane, placing, restoring, forgetting and counting stay off the heap.
set -eu

. test/shared/new_project.sh

# The compiler can't tell whether a new function gives the key away, so all that can reach the key
# is listed. The whole listing has to match, so this also fails if `stet doc` changes its layout.
expect_listing() {
  diff -u "$package/test/importer/$1" - ||
    fail "The interface has changed. If it still keeps the key secret, update test/importer/$1."
}

# What an importer can use, in any of the package's modules.
stet doc net/lanepicker --quiet | sed -n '/^| deps\//d; s/^| //p' | expect_listing interface.txt

# That listing shows only the first line of a type, so it wouldn't show a public field of Picker.
stet doc net/lanepicker.Picker | grep -qF '| pub type Picker { … }' ||
  fail "Picker has a public field."

# What the rest of the package can use of keys.stet. std's module of that name is printed first.
(cd "$package" && stet doc keys.stet --quiet) | sed -n '/^keys.stet$/,/^$/{ /./p; }' |
  expect_listing keys_interface.txt

write_program() {
  cat >src/main.stet <<END
import json
import net/lanepicker { Key, Picker }
import net/lanepicker/keys

fn main() {
  key = Key.new("only for testing")
  var picker = Picker.new(key, 2)
  $1
}
END
}

# The error's code is checked, so that a typo here can't pass for a refusal.
expect_refused() {
  write_program "$2"
  if stet check >check.log 2>&1; then fail "An importer may write: $2"; fi
  grep -q "^src/main.stet:8:[0-9]*: error: $1:" check.log ||
    fail "Expected $1 for: $2
$(cat check.log)"
}

expect_refused private-field '_ = reveal key.bytes'
expect_refused private-field 'Key { bytes } = key'
expect_refused private-field '_ = picker.flows.key'
expect_refused private-field '_ = picker.flows'
expect_refused not-public '_ = key.digest([])'
expect_refused not-public '_ = key.index_hash(0, [])'
expect_refused not-public '_ = key.score(0, 0)'
expect_refused not-listed '_ = keys.Key.new("only for testing")'
expect_refused not-printable 'Console.print("{key}")'
expect_refused not-printable 'Console.print("{picker}")'
expect_refused not-comparable '_ = key == key'
expect_refused unmet-trait '_ = json.encode(key)'

# The package is granted nothing, so this only compiles if no call can log, save or send anything.
write_program 'picker.set_allowed(0, [0, 1])
  picker.take_down(0)
  picker.bring_up(0)
  picker.start_draining(0)
  picker.stop_draining(0)
  _ = picker.is_draining(0)
  picker.set_key(Key.new("also for testing"))
  _ = (picker.has_lane(0), picker.is_up(0), picker.allows(0, 0), picker.is_usable(0, 0))
  _ = picker.pick(0, "flow")
  _ = picker.place(0, "flow", 0)
  _ = picker.restore(0, "flow", 0, 0)
  _ = (picker.forget(0, "flow"), picker.forget_before(0), picker.forget_lane(0))
  _ = (picker.flow_count(), picker.flow_count_on(0))
  trace(key)
  trace(picker)'
stet run >run.log 2>&1 || fail "$(cat run.log)"

# A debug print compiles, but shows no fields.
grep -qx 'key = Key { \.\. }' run.log && grep -qx 'picker = Picker { \.\. }' run.log ||
  fail "A trace shows too much: $(cat run.log)"

# The claims about the heap are only checked for the code that this package builds. This checks
# them in an importer's program, with a flow that's on the stack. An importer's `must` lines are
# proved afresh too, and can fail though the package's own proofs pass.
cat >src/main.stet <<'END'
must not panic
must terminate

import net/lanepicker { Key, Picker }

fn lane_for(picker: Picker, tos: u8, five_tuple: [u8; 37]) -> Int? {
  claim never allocates
  claim never frees
  claim never panics

  picker.pick(Int(tos >> 2), five_tuple)
}

fn track(edit picker: Picker, tos: u8, five_tuple: [u8; 37], time: Int, lane: Int) {
  claim never allocates
  claim never frees
  claim never panics
  claim terminates

  _ = picker.place(Int(tos >> 2), five_tuple, time)
  _ = picker.restore(Int(tos >> 2), five_tuple, lane, time) catch _ { false }
  picker.forget(Int(tos >> 2), five_tuple)
  picker.forget_before(time)
  _ = picker.forget_lane(lane) catch _ { return }
  _ = (picker.flow_count(), picker.flow_count_on(lane))
}

fn main() {
  _ = lane_for(Picker.new(Key.new("only for testing"), 2), 0xb8, [0; 37])
  var picker = Picker.new(Key.new("only for testing"), 2, room: 4)
  picker.set_allowed(46, [0, 1])
  picker.take_down(0)
  picker.bring_up(0)
  picker.start_draining(0)
  picker.stop_draining(0)
  picker.set_key(Key.new("also for testing"))
  track(edit picker, 0xb8, [0; 37], time: 0, lane: 2)
}
END
stet prove >prove.log 2>&1 || fail "$(cat prove.log)"
