#!/bin/sh
# A link takes the place of a candidate's folder during one run, and is still there for the next.
set -eu

mkdir -p papers/scripts/ann late/bob
echo first > papers/scripts/ann/q1.txt
echo late > late/bob/q1.txt

# Takes a helper's command and its `read` line, and then the exit code and output to expect.
try_run() {
  printf 'helper checker\n  run %s\n  read %s\n' "$1" "$2" > rules
  code=0
  "$PROGRAM" run --rules rules --papers papers --results results > output 2> errors || code=$?
  cat errors
  test $code = "$3"
  printf "$4" | cmp - output
}

cat > first.sh <<'END'
set -e
ln -s ../../late/bob papers/scripts/bob
"$GATEKEEPER" list
echo 'ann 7' > m.txt
"$GATEKEEPER" marks m.txt m.txt
echo saved
END

try_run 'sh first.sh' 'scripts/*/q1.txt' 1 'scripts/ann/q1.txt\nsaved\n'
grep -q 'scripts/bob is a symbolic link, so no papers below it are listed' errors
test "$(tail -n 1 errors)" = 'gatekeeper: the run failed, since scripts/bob hid papers from a list'

cp -a results earlier
try_run 'echo started; : > m.txt; "$GATEKEEPER" marks m.txt m.txt' 'scripts/*/q1.txt' 2 ''
grep -q 'line 3: scripts/bob ' errors
diff -r earlier results

# This line doesn't reach the link. A paper that's added after the check is served.
add_and_get='echo second > papers/scripts/ann/q2.txt; "$GATEKEEPER" get scripts/ann/q2.txt'
try_run "cat results/marks/checker/m.txt; $add_and_get" scripts/ann/ 0 'ann 7\nsecond\n'

# This line gives the link itself, which is listed and refused.
try_run '"$GATEKEEPER" list | sort; "$GATEKEEPER" get scripts/bob; echo "get $?"' scripts/ 0 \
  'scripts/ann/q1.txt\nscripts/ann/q2.txt\nscripts/bob\nget 1\n'
grep -q refused errors
