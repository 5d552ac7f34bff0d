#!/bin/sh
# Files in /proc and /sys report a wrong size, as those on some mounted drives do.
. "$(dirname "$0")/support.sh"

mkdir papers
echo 'ann 71' > first
printf 'helper scorer\nrun sh -eu scorer\n' > rules

cat > scorer <<'END'
"$GATEKEEPER" marks totals first
for file in /proc/version /sys/devices/system/cpu/online; do
  test -r $file || continue
  code=0
  timeout 20 "$GATEKEEPER" marks totals $file || code=$?
  test $code = 3
done
END

expect_run 0
cmp first results/marks/scorer/totals
