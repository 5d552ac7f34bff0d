#!/bin/sh
# Real helpers wait for others and read their marks.
. "$(dirname "$0")/support.sh"

mkdir -p papers/essays papers/answers papers/scripts/ann late/bob
echo 'It was a dark night.' > papers/essays/ann.txt
echo 'b d a' > papers/answers/key.txt
echo first > papers/scripts/ann/q1.txt
echo late > late/bob/q1.txt

cp "$test_folder/save.sh" .

cat > ask.sh <<'END'
# Prints the marks at each path, or else the exit code.
for path in "$@"; do "$GATEKEEPER" get-marks "$path" || echo "$path $?"; done
END

cat > total.sh <<'END'
set -e
"$GATEKEEPER" list-marks
"$GATEKEEPER" list
"$GATEKEEPER" get-marks essays/words.txt > a.txt
"$GATEKEEPER" get-marks quiz/score.txt > b.txt
read -r who a < a.txt
read -r who b < b.txt
sh save.sh total.txt "$who $((a + b))"
cat results/marks/total/total.txt
END

cat > rules <<'END'
helper total
  run sh total.sh
  after quiz
  after essays
  after quiz
helper essays
  run sleep 0.3; sh save.sh words.txt "ann $("$GATEKEEPER" get essays/ann.txt | wc -w)"
  read essays/
helper quiz
  run sh save.sh score.txt 'ann 7' && sh save.sh Notes.txt 'all present'
  read answers/key.txt
END
expect_run 0
expect_output essays/words.txt quiz/Notes.txt quiz/score.txt 'ann 12'

# An earlier run's marks stay, but aren't on offer.
cat > rules <<'END'
helper essays
  run sh save.sh new.txt 'ann 1' && sh save.sh new.txt 'ann 2'
helper quiz
  run "$GATEKEEPER" list-marks
helper total
  run "$GATEKEEPER" list-marks; sh ask.sh essays/new.txt essays/words.txt quiz/score.txt; cat results/marks/essays/words.txt
  after essays
  after quiz
END
expect_run 0
expect_output essays/new.txt 'ann 2' 'essays/words.txt 1' 'quiz/score.txt 1' 'ann 5'
grep -q refused errors

# A helper that's skipped keeps its old marks, and the others carry on.
cat > rules <<'END'
helper report
  run echo report
  after total
helper total
  run echo total; sh save.sh total.txt wrong
  after quiz
  after essays
helper essays
  run sh save.sh words.txt 'ann 0'; exit 3
helper quiz
  run true
helper moderator
  run echo moderator; touch moderated
  after quiz
helper slow
  run for i in $(seq 600); do [ -e moderated ] && break; sleep 0.1; done; echo slow; cat results/marks/total/total.txt
END
expect_run 1
expect_output moderator slow 'ann 12'
grep -q "report was skipped, since total didn't succeed" errors

# A helper gets only the marks of those that it names itself, and no papers with them.
cat > c.sh <<'END'
sh save.sh m "from c"
"$GATEKEEPER" list-marks
sh ask.sh b/m a/m c/m b/../a/m b/../../access.log b essays/ann.txt
"$GATEKEEPER" get b/m; echo "get $?"
"$GATEKEEPER" get answers/key.txt; echo "get $?"
"$GATEKEEPER" get essays/ann.txt
END

cat > rules <<'END'
helper a
  run sh save.sh m 'from a'
helper b
  run sh save.sh m 'from b'
  read answers/key.txt
  after a
helper c
  run sh c.sh
  read essays/
  after b
END
expect_run 0
expect_output b/m 'from b' 'a/m 1' 'c/m 1' 'b/../a/m 1' 'b/../../access.log 1' 'b 1' \
  'essays/ann.txt 1' 'get 1' 'get 1' 'It was a dark night.'

# Marks that have been touched are listed, but refused. A new mode or a backup does no harm.
cat > a.sh <<'END'
set -e
for name in changed kept linked piped removed restored; do sh save.sh $name 'ann 7'; done
sleep 0.1
echo 'ann 9' > results/marks/a/changed
echo 'ann 7' > results/marks/a/unsent
END

cat > b.sh <<'END'
(
  cd results/marks/a
  cp -p restored ../backup && rm restored && cp -p ../backup restored
  ln -sf ../../../papers/answers/key.txt linked
  rm piped removed && mkfifo piped
  chmod 400 kept && ln kept ../kept
)
"$GATEKEEPER" list-marks
sh ask.sh a/changed a/kept a/linked a/piped a/removed a/restored a/unsent
END

cat > rules <<'END'
helper a
  run sh a.sh
helper b
  run sh b.sh
  after a
END
expect_run 0
expect_output a/changed a/kept a/linked a/piped a/removed a/restored 'a/changed 1' 'ann 7' \
  'a/linked 1' 'a/piped 1' 'a/removed 1' 'a/restored 1' 'a/unsent 1'

# A helper that had papers hidden hasn't succeeded, though it exits with 0.
cat > rules <<'END'
helper checker
  run ln -s ../../late/bob papers/scripts/bob; "$GATEKEEPER" list
  read scripts/*/q1.txt
helper idle
  run true
helper total
  run echo total
  after idle
  after checker
END
expect_run 1
expect_output scripts/ann/q1.txt
grep -q "total was skipped, since checker didn't succeed" errors
