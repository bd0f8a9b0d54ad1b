#!/bin/sh
# Runs the built program, $PROGRAM, on a real disk. It starts in an empty folder.
set -eu

# Runs a command, saves what it prints in the file out, and checks its exit code.
expect_exit() {
  expected_code=$1
  shift
  code=0
  "$@" > out 2>&1 || code=$?
  if [ "$code" != "$expected_code" ]; then
    echo "$*: expected exit code $expected_code, but got $code: $(cat out)"
    exit 1
  fi
}

expect_text() {
  grep -qF -- "$1" out || { echo "expected '$1', but got: $(cat out)"; exit 1; }
}

unset DIBS_REGISTRY
mkdir registry bridge tunnel
expect_exit 2 "$PROGRAM" track bridge
expect_text DIBS_REGISTRY

export DIBS_REGISTRY="$PWD/registry"
expect_exit 0 "$PROGRAM" track bridge tunnel
expect_text "tracking $(pwd -P)/bridge"
