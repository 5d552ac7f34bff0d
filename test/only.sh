#!/bin/sh
# Real helpers are run again by name, and the others are left out.
set -eu

mkdir -p papers/essays papers/answers
echo 'It was a dark night.' > papers/essays/ann.txt
echo 'b d a' > papers/answers/key.txt

cat > save.sh <<'END'
# save.sh NAME WORDS
set -e
echo "$2" > "saving.$$"
"$GATEKEEPER" marks "$1" "saving.$$"
END

cat > rules <<'END'
helper essays
  run sh essays.sh
  read essays/

helper oral
  run echo oral
  read orals/

helper quiz
  run sh quiz.sh
  read answers/key.txt

helper total
  run sh total.sh
  after essays
  after quiz
END

# expect NAMES CODE LINE... runs only those helpers, and compares the exit code and the output.
expect() {
  code=0
  "$PROGRAM" run --rules rules --papers papers --results results $(printf ' --only %s' $1) \
    > output 2> errors || code=$?
  head errors
  test $code = "$2"
  shift 2
  for line in "$@"; do echo "$line"; done | diff - output
}

expect_errors() { printf 'gatekeeper: %s\n' "$@" | diff - errors; }

# This differs if a file in those folders is written, replaced, added or removed.
stamps() { for folder in "$@"; do stat -c '%n %i %s %y %z' "$folder" "$folder"/*; done; }

expect 'oral esays aural' 2
expect_errors "--only: there's no helper named esays"
expect 'essays oral' 2
expect_errors '"rules", line 7: orals/ gives oral no papers.'
test ! -e results

echo "sh save.sh words.txt 'ann 5'" > essays.sh
echo "sh save.sh score.txt 'ann 7'" > quiz.sh
echo '"$GATEKEEPER" list-marks && sh save.sh total.txt "ann 12"' > total.sh
expect 'total quiz essays quiz' 0 essays/words.txt quiz/score.txt
expect_errors 'oral was left out'
stamps results/marks/quiz results/marks/total > stamps

echo 'echo quiz; sh save.sh score.txt wrong' > quiz.sh
echo 'echo total; sh save.sh total.txt wrong' > total.sh
cat > essays.sh <<'END'
sh save.sh words.txt 'ann 6'
cd results/marks
cat essays/words.txt quiz/score.txt total/total.txt
END

expect essays 0 'ann 6' 'ann 7' 'ann 12'
expect_errors 'oral was left out' 'quiz was left out' 'total was left out'

# No total is made from one new mark and one old one.
expect 'essays total' 1 'ann 6' 'ann 7' 'ann 12'
expect_errors 'oral was left out' 'quiz was left out' "total was skipped, since quiz didn't succeed"
expect total 1

# A named helper is served and logged as usual, and can't reach what belongs to one that's left out.
cat > essays.sh <<'END'
"$GATEKEEPER" list
"$GATEKEEPER" get answers/key.txt; echo "get $?"
"$GATEKEEPER" get essays/ann.txt
grep -c '"outcome":"refused"' results/access.log
"$GATEKEEPER" get-marks quiz/score.txt; echo "get-marks $?"
sh save.sh ../quiz/score.txt wrong; echo "marks $?"
END

expect 'essays essays' 0 essays/ann.txt 'get 1' 'It was a dark night.' 1 'get-marks 1' 'marks 1'

echo 'echo essays' > essays.sh
echo 'exit 3' > quiz.sh
expect 'quiz essays' 1 essays
expect_errors 'oral was left out' 'total was left out' 'quiz failed with exit code 3'

# Those that are left out need no open files, and nor do repeats. One helper needs 45 in a terminal.
printf 'helper h%s\nrun echo wrong\n' $(seq 3000) >> rules
(ulimit -n 45 && expect "$(yes essays | head -n 10000)" 0 essays)
printf 'gatekeeper: %s was left out\n' oral quiz total $(seq -f h%g 3000) | diff - errors
stamps results/marks/quiz results/marks/total | diff stamps -

sed -i '8s/.*/  raed answers\/key.txt/' rules
expect 'essays esays' 2
expect_errors '"rules", line 8: expected `helper`, `run`, `read` or `after`'
