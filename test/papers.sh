#!/bin/sh
# Real helpers fetch papers with the client, and each gets only its own.
. "$(dirname "$0")/support.sh"

mkdir -p papers/essays papers/answers
echo 'an essay' > papers/essays/ann.txt
echo 'the key' > papers/answers/key.txt
echo 'a secret' > secret
odd_name=$(printf 'essays/caf\351 *.txt')
echo 'an odd one' > "papers/$odd_name"
: > papers/essays/blank.txt
echo 'no option' > papers/-h
head -c 200000000 /dev/urandom > papers/essays/scan.tiff
ln -s ../answers/key.txt papers/essays/key.txt
ln -s ../.. papers/essays/up
mkfifo papers/essays/pipe

cat > rules <<'END'
helper essay-checker
  run sh -eu checker
  read essays/
helper scorer
  run cd / && test "$("$GATEKEEPER" get answers/key.txt)" = 'the key'
  read answers/
helper unlucky
  run "$GATEKEEPER" get -- -h > /dev/full; test $? = 3
  read -h
helper quick
  run true
END

cat > checker <<'END'
"$GATEKEEPER" list > listed
(export LC_ALL=C && cd papers && ls -d essays/*) | cmp - listed

for paper in essays/ann.txt essays/blank.txt essays/scan.tiff "$ODD_NAME"; do
  "$GATEKEEPER" get "$paper" > fetched
  cmp fetched "papers/$paper"
done

for paper in answers/key.txt essays/../answers/key.txt ../secret "$PWD/secret" \
  essays/key.txt essays/up/secret essays/pipe; do
  code=0
  "$GATEKEEPER" get "$paper" > fetched || code=$?
  test $code = 1
  test ! -s fetched
done

# This isn't sent, since the part before the break would be taken for the whole name.
code=0
"$GATEKEEPER" get "$(printf 'essays/ann.txt\nx')" > fetched || code=$?
test $code = 2
END

umask 0
export ODD_NAME="$odd_name"
expect_run 0
test "$(grep -c '"outcome":"granted","helper":"essay-checker"' results/access.log)" = 5
test "$(grep -c '"outcome":"granted","helper":"scorer"' results/access.log)" = 1
test "$(grep -c '"outcome":"refused","helper":"essay-checker"' results/access.log)" = 7
test "$(grep -c '"outcome":"granted","helper":"unlucky"' results/access.log)" = 1
test "$(grep -vc '"helper":"unlucky"' results/access.log)" = 13
test ! -e results/socket
test "$(stat -c %a results)" = 700
