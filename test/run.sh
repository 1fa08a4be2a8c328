#!/bin/sh
# Tests the built program, $PROGRAM, with its C code. It runs in an empty folder.
set -eu

examples=$(dirname "$0")/../examples
"$PROGRAM" "$examples/mill-lane.run" > out
diff "$examples/mill-lane.txt" out
"$PROGRAM" --log "$examples/mill-lane.run" > out
diff "$examples/mill-lane-log.txt" out

# README.md's first run is its first block, and the third and fourth are what that prints.
block() { awk -v n="$1" '/^```/ { fences++; next } fences == 2 * n - 1' "$examples/../README.md"; }
block 1 | diff - "$examples/crack.run"
"$PROGRAM" "$examples/crack.run" > out
block 3 | diff - out
"$PROGRAM" --log "$examples/crack.run" > out
block 4 | diff - out

code=0
echo 'pipe long' | "$PROGRAM" > out 2> err || code=$?
test "$code" = 1
test ! -s out
grep -qF 'line 1' err

# A 20 km pipe with a joint and a defect in each metre. The wheel counts 800 mm for each, and the
# camera backs up inside every defect. It stops a metre short, and is pulled out past every joint.
awk 'BEGIN {
  print "pipe 20001"; print "wheel 1"
  for (i = 1; i <= 20000; i++) print "joint J" i, i
  print "survey A"; print "pulses 0"
  for (i = 1; i <= 20000; i++) {
    print "pulses 1320*50"; print "start d" i
    print "pulses 1320*20 2310*10 1320*40"; print "end d" i
    print "pulses 1320*100"; print "at J" i
  }
  for (i = 19999; i >= 1; i--) { print "pulses 2310*190"; print "at J" i }
}' > long.run
"$PROGRAM" long.run > out
grep -qx 'Defects that differ: 20000 of 20000' out
grep -qx 'Unseen: 20000.000 to 20001.000 (1.000 m)' out
test "$(grep -c '^d[0-9]* *new *[0-9]*\.250 *[0-9]*\.500 *0\.250$' out)" = 20000
test "$(grep -c Warning out)" = 0

# In its log, every section is suspect, and each defect but the first is 250 mm past a joint.
timeout 30 "$PROGRAM" --log long.run > out
test "$(grep -c '^d[0-9]* .* J[0-9]* *+0\.250  unchecked$' out)" = 19999
test "$(grep -c '^1 (A) .* 1\.000  0\.800  suspect$' out)" = 20000
grep -qx 'Damaged: 5000.000 m' out
grep -qx 'Clear: 15000.000 m' out

# In tenths, each of those quarters of a metre goes up, but their total doesn't.
timeout 30 "$PROGRAM" --log --tenths long.run > out
test "$(grep -c '^d[0-9]* .* 0\.3  J[0-9]* *+0\.3  unchecked$' out)" = 19999
test "$(grep -c '^1 (A) .* 1\.0    0\.8  suspect$' out)" = 20000
grep -qx 'Damaged: 5000.0 m' out
timeout 30 "$PROGRAM" --tenths long.run > out
test "$(grep -c '^d[0-9]* *new *[0-9]*\.3 *[0-9]*\.5 *0\.3$' out)" = 20000

# The same length of pipe, seen whole from A. A survey from B then puts each of those 20,000 defects
# 200 mm further from A, and finds a new one 100 mm after each, which has to be held level with it.
awk 'BEGIN {
  print "pipe 20001"; print "wheel 25"
  print "survey A"; print "pulses 0"
  for (i = 1; i <= 20000; i++) {
    print "pulses 1320*9"; print "start d" i; print "pulses 1320"; print "end d" i
  }
  print "pulses 1320"
  print "survey B"; print "pulses 0"
  for (i = 20000; i >= 1; i--) {
    print "pulses 1320*8"; print "start d" i; print "pulses 1320"; print "end d" i
    print "pulses 1320"; print "start r" i; print "end r" i
  }
  print "pulses 1320"
}' > twice.run
"$PROGRAM" twice.run > out
grep -qx 'Defects that differ: 40000 of 40000' out
test "$(grep -c '^d[0-9]* *new *[0-9]*\.900 *[0-9]*\.000 *0\.100$' out)" = 20000
test "$(grep -c '^r[0-9]* *new *[0-9]*\.900 *[0-9]*\.900 *0\.000$' out)" = 20000
test "$(grep -c 'Warning: .* r[0-9]* was only partly corrected' out)" = 40000
test "$(grep -c Warning out)" = 40000

# A starts 100,000 defects and ends none. It goes in again, and ends each at the start of the next.
# Each then measures 100 mm too much or too little, so its end has to be held.
awk 'BEGIN {
  print "pipe 100002"; print "wheel 25"
  print "survey A"; print "pulses 0"
  for (i = 1; i <= 100000; i++) { print "pulses 1320*10"; print "start d" i }
  print "survey A"; print "pulses 0"
  for (i = 1; i <= 100000; i++) {
    print "pulses 1320*" (i % 2 ? 9 : 11)
    if (i > 1) print "end d" (i - 1)
    print "start d" i
  }
  print "pulses 1320*10"
}' > retries.run
timeout 30 "$PROGRAM" retries.run > out
test "$(grep -c '^d[0-9]* *new *[0-9]*\.000 *[0-9]*\.000 *1\.000$' out)" = 99999
test "$(grep -c 'Warning: .* was only partly corrected' out)" = 99999
test "$(grep -c Warning out)" = 99999

# After 200,000 defects, each of 20,000 surveys finds one more. That takes a few seconds, unless each
# survey pays for all the defects before it.
awk 'BEGIN {
  print "pipe 1"; print "wheel 1"
  print "survey A"
  for (i = 1; i <= 200000; i++) print "start old" i
  for (i = 1; i <= 20000; i++) { print "survey A"; print "start new" i }
}' > many.run
timeout 30 "$PROGRAM" many.run > out
grep -qx 'Defects that differ: 0 of 220000' out
timeout 30 "$PROGRAM" --log many.run > out
test "$(grep -c 'manhole A  +0\.000  not ended$' out)" = 220000

# An hour at 10 kHz is 36 million samples, here with a space after each. That takes a few seconds.
awk 'BEGIN {
  print "pipe 100"; print "wheel 2.5"
  print "survey A"; print "pulses 0"
  for (i = 0; i < 4000; i++) line = line " " substr("1320", int(i / 1000) + 1, 1)
  for (i = 1; i <= 9000; i++) print "pulses" line
}' > spaced.run
timeout 30 "$PROGRAM" spaced.run > out
grep -qx 'Unseen: 90.000 to 100.000 (10.000 m)' out

# So do the same samples on one line.
awk 'NR <= 3 { print } NR == 4 { printf "%s", $0 } NR > 4 { printf "%s", substr($0, 7) }' \
  spaced.run > one-line.run
timeout 30 "$PROGRAM" one-line.run > same
diff out same
