#!/bin/sh
# Real helpers send marks, some at the same time, and one is killed as it sends.
. "$(dirname "$0")/support.sh"

mkdir papers
echo 'ann 71' > first
head -c 200000000 /dev/urandom > large
for n in 1 2 3 4 5 6 7 8; do yes $n | head -c 3000000 > version$n; done

cat > rules <<'END'
helper scorer
  run sh -eu scorer
helper doomed
  run "$GATEKEEPER" marks totals first && exec python3 doomed.py
END

cat > scorer <<'END'
"$GATEKEEPER" marks large large
for n in 1 2 3 4 5 6 7 8; do "$GATEKEEPER" marks contested version$n & done
wait

# The writer of a pipe could have died halfway, so a pipe is refused.
code=0
echo 'ann 7' | "$GATEKEEPER" marks piped /dev/stdin || code=$?
test $code = 2
END

cat > doomed.py <<'END'
import os, signal
from support import begin_marks
gatekeeper = begin_marks("totals")
gatekeeper.sendall(b"9000000\n" + b"x" * 5000000)
os.kill(os.getpid(), signal.SIGKILL)
END

expect_run 1
grep -q 'doomed was killed by signal 9' errors
if grep -q 'scorer' errors; then exit 1; fi

cmp first results/marks/doomed/totals
test "$(ls -A results/marks/doomed)" = totals
grep -q '"outcome":"failed","helper":"doomed"' results/access.log

cmp large results/marks/scorer/large
cmp "version$(head -c 1 results/marks/scorer/contested)" results/marks/scorer/contested
test "$(ls -A results/marks/scorer | tr '\n' ' ')" = 'contested large '
test "$(grep -c '"outcome":"saved","helper":"scorer"' results/access.log)" = 9
