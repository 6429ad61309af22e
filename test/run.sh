#!/bin/sh
# Tests the output and exit codes of the built program, $PROGRAM. It runs in an empty folder.
set -eu

# Runs a command, saves what it prints in the files out and err, and checks its exit code.
expect_exit() {
  expected_code=$1
  shift
  code=0
  "$@" > out 2> err || code=$?
  if [ "$code" != "$expected_code" ]; then
    echo "$*: expected exit code $expected_code, but got $code: $(cat err)"
    exit 1
  fi
}

expect_text() {
  grep -qF -- "$2" "$1" || { echo "expected '$2' in $1, but got: $(cat "$1")"; exit 1; }
}

# The first line is longer than the pieces that a suite is read in.
{
  printf 'long 1s 0%% optional '
  seq -f 'branch-%.0f' 1 900000 | tr '\n' ' '
  printf '\nends 1s 0%% optional branch-1 branch-900000\nother 1s 0%% optional branch-0\n'
} > suite
echo 'long contains ends' > expected
expect_exit 0 "$PROGRAM" map suite
diff expected out
cat suite | expect_exit 0 "$PROGRAM" map -
diff expected out
expect_exit 0 "$PROGRAM" map - < suite
diff expected out
mkfifo pipe
cat suite > pipe &
expect_exit 0 "$PROGRAM" map pipe
diff expected out

# Gives the file named damaged to each command, by name and by pipe, and expects this message.
expect_refused() {
  for command in map redundant select; do
    changes=
    if [ "$command" = select ]; then changes=/dev/null; fi
    expect_exit 2 "$PROGRAM" "$command" damaged $changes
    expect_text err "covers: damaged:$1"
    diff /dev/null out
    cat damaged | expect_exit 2 "$PROGRAM" "$command" - $changes
    expect_text err "covers: -:$1"
    diff /dev/null out
  done
}

# The first two sizes are those of a piece and of a stretch.
for size in 393216 1048576 5000000; do
  head -c "$size" suite > damaged
  expect_refused '1: the last line has no newline'
done

head -c -1 suite > damaged
expect_refused '3: the last line has no newline'

sed 's/ branch-654321 / # /' suite > damaged
expect_refused "1: a branch can't"
{ cat suite; echo 'a 1s 0% optional xb 1s 0% required y'; } > damaged
expect_refused "4: a branch can't"

# These are at the suite's start, and on each side of the ends of a piece and a stretch.
for at in 0 393215 393216 1048575 1048576; do
  { head -c "$at" suite; printf '\0'; tail -c "+$((at + 2))" suite; } > damaged
  expect_refused '1: this line has a zero byte'
done

{ cat suite; printf '# a\0\n\0\n'; } > damaged
expect_refused '4: this line has a zero byte'
{ cat suite; head -c 5000000 /dev/zero; } > damaged
expect_refused '4: this line has a zero byte'

# Zeros are refused without waiting for their line to end, so their writer never finishes.
{ head -c 1000000000 /dev/zero && touch finished; } | expect_exit 2 "$PROGRAM" map -
expect_text err 'covers: -:1: this line has a zero byte'
test ! -e finished

# A pipe can be read only once, so it can't be both inputs, by any names. Two pipes can.
echo 'smoke 1s 0% required x' > smoke
printf 'run smoke 1s required\ncovered x by smoke\n' > expected
for one in - /dev/stdin /dev/fd/0; do
  for other in - /dev/stdin /dev/fd/0; do
    cat smoke | expect_exit 2 "$PROGRAM" select "$one" "$other"
    expect_text err "can't both be"
  done

  echo x > pipe &
  cat smoke | expect_exit 0 "$PROGRAM" select "$one" pipe
  diff expected out
  echo x > pipe &
  expect_exit 0 "$PROGRAM" select "$one" pipe < smoke
  diff expected out
  cat smoke > pipe &
  echo x | expect_exit 0 "$PROGRAM" select pipe "$one"
  diff expected out
done

expect_exit 2 timeout 60 "$PROGRAM" select pipe ./pipe

# The places are a third input.
printf -- '--- a/f.c\n+++ b/f.c\n@@ -1 +0,0 @@\n-a\n' > patch
echo 'x f.c:1' > pipe &
cat patch | expect_exit 0 "$PROGRAM" select smoke - --diff --places pipe
diff expected out
cat patch | expect_exit 2 "$PROGRAM" select smoke - --diff --places /dev/stdin
expect_text err "CHANGES and --places can't both be the same pipe"
expect_exit 2 timeout 60 "$PROGRAM" select pipe patch --diff --places ./pipe
expect_text err "SUITE and --places can't both be the same pipe"

# A diff that's bad only at its end gets no answer, by name or by pipe.
seq 1 200000 | sed 's|.*|--- a/f&.c\n+++ b/f&.c\n@@ -1 +1 @@\n-a\n+b|' > long
expect_exit 1 "$PROGRAM" select smoke long --diff
expect_text err '0 covered, 0 skipped for time, 200000 untested'
for ending in '+c' '@@ -5 +5 @@\n-a\n' '--- a/f1.c\n+++ b/f1.c\n@@ -5 +4,0 @@\n-a\n'; do
  { cat long; printf -- "$ending"; } > damaged
  expect_exit 2 "$PROGRAM" select smoke damaged --diff
  expect_text err 'covers: damaged:1000001: '
  diff /dev/null out
  cat damaged | expect_exit 2 "$PROGRAM" select smoke - --diff
  expect_text err 'covers: -:1000001: '
  diff /dev/null out
done

# A name is compared byte for byte, so a byte that isn't UTF-8 doesn't match U+FFFD.
printf 'a\357\277\275 1s 0%% optional\n' > odd
expect_exit 0 "$PROGRAM" select odd /dev/null --also "$(printf 'a\357\277\275')"
expect_text out ' 1s asked'
expect_exit 2 "$PROGRAM" select odd /dev/null --also "$(printf 'a\377')"
expect_text err 'is named "a\x{ff}"'
diff /dev/null out

expect_exit 2 "$PROGRAM" map missing
expect_text err 'no such file or folder'

# An answer that's cut short mustn't look like a whole one.
if [ -w /dev/full ]; then
  expect_exit 3 sh -c '"$PROGRAM" map suite > /dev/full'
  expect_text err 'the output is incomplete'
fi

expect_exit 0 "$PROGRAM" --help
expect_text out usage
