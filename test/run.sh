#!/bin/sh
# Tries the built program, $PROGRAM, on a real disk. It runs in an empty folder.
set -eu

# Runs a command, saves what it prints in the files out and err, and checks its exit code.
expect_exit() {
  expected_code=$1
  shift
  code=0
  "$PROGRAM" "$@" > out 2> err || code=$?
  if [ "$code" != "$expected_code" ]; then
    echo "$*: expected exit code $expected_code, but got $code: $(cat err)"
    exit 1
  fi
}

expect_text() {
  grep -qF -- "$2" "$1" || { echo "expected '$2' in $1, but got: $(cat "$1")"; exit 1; }
}

expect_mode() {
  [ "$(stat -c %a "$1")" = "$2" ] || { echo "$1 has mode $(stat -c %a "$1"), not $2"; exit 1; }
}

expect_exit 0 --help
expect_text out usage
expect_exit 3 missing status
expect_text err 'no such file or folder'

mkdir -m 1777 sticky
expect_exit 1 sticky open Well --goal 1000
expect_text err 'sticky bit'

# A member with a strict umask still leaves files that the others can use.
umask 077
mkdir -m 2770 well
expect_exit 0 well open Well --goal 1000
expect_mode well/ledger.json 444
expect_mode well/ledger.lock 666
