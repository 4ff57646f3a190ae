#!/bin/sh
# Tests the output and exit codes of the built program, $PROGRAM. It runs in an empty folder.
set -eu

# Runs a command, saves what it prints in the files out and err, and checks its exit code.
expect_exit() {
  expected_code=$1
  shift
  code=0
  "$@" > out 2> err || code=$?
  if [ "$code" != "$expected_code" ]; then
    echo "$*: expected exit code $expected_code, but got $code: $(cat err)"
    exit 1
  fi
}

expect_text() {
  grep -qF -- "$2" "$1" || { echo "expected '$2' in $1, but got: $(cat "$1")"; exit 1; }
}

expect_exit 0 "$PROGRAM" sample --out demo
expect_exit 0 "$PROGRAM" scan demo/app.image demo/
expect_text out 'demo/01-flipped_pointer.dump: probable hardware'
expect_text out 'flip bit 26 to get 0x4a2fd230 (a live Timer)'
expect_text out '13 dumps: 2 probable hardware, 1 possible hardware, 1 inconclusive, 9 probable software'

head -c 5000 demo/01-flipped_pointer.dump > demo/cut.dump
expect_exit 1 "$PROGRAM" scan demo/app.image demo
expect_text err 'demo/cut.dump: its checksum is wrong'
expect_text out '9 probable software; 1 more refused'

# Lost output gives 101, with or without a refused dump: on a full disk, with no output to write to,
# and when the file stops growing partway.
for command in scan triage; do
  for dumps in 'demo/[01]*.dump' demo; do
    for script in '"$@" > /dev/full' '"$@" >&-' 'trap "" XFSZ; ulimit -f 1; "$@" > part'; do
      expect_exit 101 sh -c "$script" sh "$PROGRAM" $command demo/app.image $dumps
      expect_text err "couldn't write its standard output"
    done
  done
done

# A file that's larger than the memory is refused like any other. It's sparse, so it takes no disk.
truncate -s 200G demo/huge.dump
expect_exit 1 "$PROGRAM" scan demo/app.image demo
expect_text err "demo/huge.dump: it's the wrong kind of file"
expect_text out '9 probable software; 2 more refused'
rm demo/huge.dump

# A good file may be large, and may come through a pipe.
expect_exit 0 "$PROGRAM" sample --out wide --dumps 1 --pages 5000
expect_exit 0 "$PROGRAM" scan wide/app.image wide
expect_text out '1 dump: 1 probable hardware'
cat wide/*.dump | expect_exit 0 "$PROGRAM" scan wide/app.image /dev/stdin
expect_text out '/dev/stdin: probable hardware'

# In a large batch, every planted flip is found, and no software bug is blamed on hardware.
for pages in 16 64; do
  expect_exit 0 "$PROGRAM" sample --out large$pages --dumps 1300 --pages $pages
  expect_exit 0 "$PROGRAM" scan large$pages/app.image large$pages --brief
  test "$(grep -c 'flipped_.*dump: p.* hardware$' out)" = 300
  test "$(grep -c 'dump: p.* hardware$' out)" = 300
  expect_text out '1,300 dumps: 200 probable hardware'
done

# A reader that leaves early ends the program with 141, and a slow one loses nothing.
into() {
  reader=$1
  shift
  { status=0; "$@" || status=$?; echo $status > status; } | sh -c "$reader"
  return "$(cat status)"
}

expect_exit 141 into 'head -1' "$PROGRAM" scan large16/app.image large16 demo/cut.dump
expect_exit 1 into 'sleep 3; cat' "$PROGRAM" scan large16/app.image large16 demo/cut.dump
expect_text out '; 1 more refused'

# A night's 20,000 dumps are each counted once, even if they're all uploaded again.
expect_exit 0 "$PROGRAM" sample --out night --dumps 20000 --pages 2
expect_exit 0 "$PROGRAM" scan night/app.image night --brief --many 30
hardware=$(grep -c 'dump: probable hardware$' out)
expect_exit 0 "$PROGRAM" triage night/app.image night night --many 30 --top 20000 --names 20000
expect_text out '20,000 crashes: '
expect_text out '; 20,000 copies'
test "$(grep -c '^machine ' out)" = "$hardware"
test "$(grep -c '^  dump ' out)" = 20000
test "$(grep '^  dump ' out | sort -u | grep -c .)" = 20000

# A bit may be given for each of those machines. With no value widespread, giving the bit of a
# pointer's repair sets that crash aside, along with those that are probable hardware.
expect_exit 0 "$PROGRAM" scan night/app.image night --many 20001
given=$(awk '$1 == "machine" { id = $2; bit = 0 }
  $1 == "repair" && /a live/ { bit = $4 }
  $1 == "code" { print "--stuck=" id ":" bit }' out)
explained=$(awk -v RS= '/dump: probable hardware|repair [^(]*\(a live/' out | grep -c '^night/')
expect_exit 0 "$PROGRAM" triage night/app.image night --many 20001 --top 20000 --names 20000 $given
expect_text out '20,000 crashes: '
test "$(grep -c '^machine .* stuck$' out)" = "$explained"
test "$(grep -c '^  dump ' out)" = 20000

# A pipe can be read only once, and what comes through it can still be a copy.
cat wide/*.dump | expect_exit 0 "$PROGRAM" triage wide/app.image wide /dev/stdin
expect_text out '  dump       /dev/stdin'
expect_text out '1 crash: 0 in 0 bugs, 1 set aside on 1 machine; 1 copy'

expect_exit 2 "$PROGRAM" scan missing dumps
expect_text err 'no such file or folder'

expect_exit 0 "$PROGRAM" --help
expect_text out usage
