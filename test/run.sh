#!/bin/sh
# Tries the built program on what a simulated machine doesn't have: pipes, links and full devices.
set -eu

# Runs a command, and checks its exit code and what it says on standard error.
expect_refusal() {
  expected_code=$1
  message=$2
  shift 2
  code=0
  "$@" 2> err || code=$?
  if [ "$code" != "$expected_code" ] || ! grep -qF -- "$message" err; then
    echo "$*: expected $expected_code and '$message', but got $code: $(cat err)" >&2
    exit 1
  fi
}

printf 'id,region\n1,north\n2,south\n' > in
cp in original
"$PROGRAM" in -n 2 -s 1 -b region > out
[ "$(cut -d, -f1,5,6 out)" = "$(printf 'pick,id,region\nsample,1,north\nsample,2,south')" ]
"$PROGRAM" --help | grep -q usage

mkfifo pipe
expect_refusal 3 "a pipe, a socket or a device" "$PROGRAM" pipe -n 1 -s 1
mkdir folder
expect_refusal 3 "a folder" "$PROGRAM" folder -n 1 -s 1
expect_refusal 3 "/dev/full" "$PROGRAM" in -n 1 -s 1 -o /dev/full

ln -s in link
expect_refusal 2 "--out is the input file" "$PROGRAM" in -n 1 -s 1 -o link
cmp in original

# Printing onto the input would add rows that the next run takes for records.
expect_refusal 2 "standard output is the input file" "$PROGRAM" in -n 2 -s 1 -b region --plan >> in
expect_refusal 2 "standard output is the input file" "$PROGRAM" in -n 2 -s 1 -b region >> in
cmp in original
