#!/bin/sh
# Runs each of README.md's examples in a new project, as it's written there.
set -eu

. test/shared/new_project.sh

# Each example has a random key, so the pattern allows for every lane that it may give. The lines
# that it prints are joined with semicolons.
expect_output() {
  awk -v wanted="$1" '/^```/ { inside = /stet/ && ++seen == wanted; next } inside' \
    "$package/README.md" >src/main.stet
  stet run >run.log 2>error.log || fail "Example $1 failed: $(cat error.log)"
  paste -sd';' run.log | grep -qx "$2" || fail "Example $1 printed: $(cat run.log)"
}

[ "$(grep -c '^```stet$' "$package/README.md")" = 3 ] || fail "Add each new example to this script."
expect_output 1 'send it on lane [57]'
expect_output 2 'lane \([567]\), new;lane \1, kept;lane [567], new'
expect_output 3 "a flow wasn't restored: the port has no lane 8;flows on lane 5: 1"
