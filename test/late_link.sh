#!/bin/sh
# A link takes the place of a candidate's folder during one run, and is still there for the next.
. "$(dirname "$0")/support.sh"

mkdir -p papers/scripts/ann late/bob
echo first > papers/scripts/ann/q1.txt
echo late > late/bob/q1.txt

# write_rules COMMAND PATTERN
write_rules() { printf 'helper checker\n  run %s\n  read %s\n' "$1" "$2" > rules; }

cat > first.sh <<'END'
set -e
ln -s ../../late/bob papers/scripts/bob
"$GATEKEEPER" list
echo 'ann 7' > m.txt
"$GATEKEEPER" marks m.txt m.txt
echo saved
END

write_rules 'sh first.sh' 'scripts/*/q1.txt'
expect_run 1
expect_output scripts/ann/q1.txt saved
grep -q 'scripts/bob is a symbolic link, so no papers below it are listed' errors
test "$(tail -n 1 errors)" = 'gatekeeper: the run failed, since scripts/bob hid papers from a list'

cp -a results earlier
write_rules 'echo started; : > m.txt; "$GATEKEEPER" marks m.txt m.txt' 'scripts/*/q1.txt'
expect_run 2
expect_no_output
grep -q 'line 3: scripts/bob ' errors
diff -r earlier results

# This line doesn't reach the link. A paper that's added after the check is served.
add_and_get='echo second > papers/scripts/ann/q2.txt; "$GATEKEEPER" get scripts/ann/q2.txt'
write_rules "cat results/marks/checker/m.txt; $add_and_get" scripts/ann/
expect_run 0
expect_output 'ann 7' second

# This line gives the link itself, which is listed and refused.
write_rules '"$GATEKEEPER" list | sort; "$GATEKEEPER" get scripts/bob; echo "get $?"' scripts/
expect_run 0
expect_output scripts/ann/q1.txt scripts/ann/q2.txt scripts/bob 'get 1'
grep -q refused errors
