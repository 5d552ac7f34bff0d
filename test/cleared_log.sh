#!/bin/sh
# The log is emptied and removed while helpers are busy, and every request is still served.
. "$(dirname "$0")/support.sh"

mkdir papers
echo 'It was a dark night.' > papers/ann.txt
cat > busy.sh <<'END'
trap 'touch "ended.$1"' EXIT
for i in $(seq 100); do "$GATEKEEPER" get ann.txt > /dev/null || exit 1; done
END

cat > cleaner.sh <<'END'
for i in $(seq 50); do
  if [ -e ended.1 ] && [ -e ended.2 ] && [ -e ended.3 ] && [ -e ended.4 ]; then exit; fi
  sleep 0.04; : > results/access.log
  sleep 0.04; rm -f results/access.log
done
END

for n in 1 2 3 4; do printf 'helper h%s\nrun sh busy.sh %s\nread ann.txt\n' $n $n; done > rules
cat >> rules <<'END'
helper cleaner
  run sh cleaner.sh
helper last
  run "$GATEKEEPER" get ann.txt && grep -c '"helper":"last"' results/access.log
  read ann.txt
END
printf '  after %s\n' h1 h2 h3 h4 cleaner >> rules

expect_run 0
expect_output 'It was a dark night.' 1
