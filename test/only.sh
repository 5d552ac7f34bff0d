#!/bin/sh
# Real helpers are run again by name, and the others are left out.
. "$(dirname "$0")/support.sh"

mkdir -p papers/essays papers/answers
echo 'It was a dark night.' > papers/essays/ann.txt
echo 'b d a' > papers/answers/key.txt

cp "$test_folder/save.sh" .

cat > rules <<'END'
helper essays
  run sh essays.sh
  read essays/

helper oral
  run echo oral
  read orals/

helper quiz
  run sh quiz.sh
  read answers/key.txt

helper total
  run sh total.sh
  after essays
  after quiz
END

only() { printf ' --only %s' "$@"; }

# This differs if a file in those folders is written, replaced, added or removed.
stamps() { for folder in "$@"; do stat -c '%n %i %s %y %z' "$folder" "$folder"/*; done; }

expect_run 2 $(only oral esays aural)
expect_no_output
expect_errors "--only: there's no helper named esays"
expect_run 2 $(only essays oral)
expect_no_output
expect_errors '"rules", line 7: orals/ gives oral no papers.'
test ! -e results

echo "sh save.sh words.txt 'ann 5'" > essays.sh
echo "sh save.sh score.txt 'ann 7'" > quiz.sh
echo '"$GATEKEEPER" list-marks && sh save.sh total.txt "ann 12"' > total.sh
expect_run 0 $(only total quiz essays quiz)
expect_output essays/words.txt quiz/score.txt
expect_errors 'oral was left out'
stamps results/marks/quiz results/marks/total > stamps

echo 'echo quiz; sh save.sh score.txt wrong' > quiz.sh
echo 'echo total; sh save.sh total.txt wrong' > total.sh
cat > essays.sh <<'END'
sh save.sh words.txt 'ann 6'
cd results/marks
cat essays/words.txt quiz/score.txt total/total.txt
END

expect_run 0 $(only essays)
expect_output 'ann 6' 'ann 7' 'ann 12'
expect_errors 'oral was left out' 'quiz was left out' 'total was left out'

# No total is made from one new mark and one old one.
expect_run 1 $(only essays total)
expect_output 'ann 6' 'ann 7' 'ann 12'
expect_errors 'oral was left out' 'quiz was left out' "total was skipped, since quiz didn't succeed"
expect_run 1 $(only total)
expect_no_output

# A named helper is served and logged as usual, and can't reach what belongs to one that's left out.
cat > essays.sh <<'END'
"$GATEKEEPER" list
"$GATEKEEPER" get answers/key.txt; echo "get $?"
"$GATEKEEPER" get essays/ann.txt
grep -c '"outcome":"refused"' results/access.log
"$GATEKEEPER" get-marks quiz/score.txt; echo "get-marks $?"
sh save.sh ../quiz/score.txt wrong; echo "marks $?"
END

expect_run 0 $(only essays essays)
expect_output essays/ann.txt 'get 1' 'It was a dark night.' 1 'get-marks 1' 'marks 1'

echo 'echo essays' > essays.sh
echo 'exit 3' > quiz.sh
expect_run 1 $(only quiz essays)
expect_output essays
expect_errors 'oral was left out' 'total was left out' 'quiz failed with exit code 3'

# Those that are left out need no open files, and nor do repeats.
printf 'helper h%s\nrun echo wrong\n' $(seq 3000) >> rules
files_for_one=$(python3 -c 'from support import *; print(files_needed(1, is_in_terminal=True))')
(ulimit -n "$files_for_one" && expect_run 0 $(only $(yes essays | head -n 10000)))
expect_output essays
printf 'gatekeeper: %s was left out\n' oral quiz total $(seq -f h%g 3000) | diff - errors
stamps results/marks/quiz results/marks/total | diff stamps -

sed -i '8s/.*/  raed answers\/key.txt/' rules
expect_run 2 $(only essays esays)
expect_no_output
expect_errors '"rules", line 8: expected `helper`, `run`, `read` or `after`'
