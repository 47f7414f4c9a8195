#!/bin/sh
# Tests the output and exit codes of the built program, $PROGRAM. It runs in an empty folder.
set -eu

# Runs a command, saves what it prints in the files out and err, and checks its exit code.
expect_exit() {
  expected_code=$1
  shift
  code=0
  "$@" > out 2> err || code=$?
  if [ "$code" != "$expected_code" ]; then
    echo "$*: expected exit code $expected_code, but got $code: $(cat err)"
    exit 1
  fi
}

expect_text() {
  grep -qF -- "$2" "$1" || { echo "expected '$2' in $1, but got: $(cat "$1")"; exit 1; }
}

printf 'table a\noffset16 b\ntable b\nbytes ff\n' > in
printf '\000\002\377' > expected
expect_exit 0 "$PROGRAM" in packed
expect_text out 'packed 2 tables into 3 bytes'
cmp expected packed

printf 'table a\noffset16 b\nfill 65534 00\ntable b\n' > in
expect_exit 1 "$PROGRAM" in hopeless
expect_text err 'a+0 -> b needs offset 65536, which is 1 too far'
test ! -e hopeless

expect_exit 2 "$PROGRAM" missing packed
expect_text err 'no such file or folder'

expect_exit 0 "$PROGRAM" --help
expect_text out usage
expect_text out --merge

# The output can't be the input, even when that's read from standard input.
printf 'table a\nbytes ff\n' > in
cp in before
expect_exit 2 "$PROGRAM" - in < in
expect_text err 'the output would overwrite the input'
cmp before in

# The report would follow the packed bytes, and pass for part of them.
expect_exit 2 "$PROGRAM" in /dev/stdout
expect_text err "the output can't be standard output"
test ! -s out
