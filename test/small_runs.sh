#!/bin/sh
# Small runs, each in a new folder, whose whole output is compared with what the owner expects.
. "$(dirname "$0")/support.sh"

top=$PWD

new_exam() {
  cd "$(mktemp -d "$top/XXXX")"
  mkdir -p papers/essays papers/answers
  echo 'It was a dark night.' > papers/essays/ann.txt
  echo 'b d a' > papers/answers/key.txt
}

# No spelling of a path, and no link or pipe that's made during the run, gives another file.
new_exam
echo 'a secret' > secret
cat > rules <<'END'
helper checker
  run sh escape.sh
  read essays/
END

cat > escape.sh <<'END'
ln -s ../answers/key.txt papers/essays/key
ln -s ann.txt papers/essays/same
ln -s ../.. papers/essays/up
ln secret papers/essays/hard
mkfifo papers/essays/pipe
for path in ../secret essays/../answers/key.txt essays/./ann.txt essays//ann.txt essays/key essays/same essays/up/secret essays/hard essays/pipe; do
  "$GATEKEEPER" get "$path"; echo "$path $?"
done
"$GATEKEEPER" get "$PWD/papers/essays/ann.txt"; echo "absolute $?"
"$GATEKEEPER" get answers/key.txt 2> there; "$GATEKEEPER" get answers/none.txt 2> absent
cmp there absent && echo alike
"$GATEKEEPER" get essays/ann.txt
grep -c '"outcome":"refused"' results/access.log
END

expect_run 0
expect_output '../secret 1' 'essays/../answers/key.txt 1' 'essays/./ann.txt 1' 'essays//ann.txt 1' \
  'essays/key 1' 'essays/same 1' 'essays/up/secret 1' 'essays/hard 1' 'essays/pipe 1' 'absolute 1' \
  alike 'It was a dark night.' 12
grep -q "second hard link" errors

# A helper of one run gets nothing from another run, though it has the right name.
new_exam
echo 'ann 7' > m
cat > rules <<'END'
helper scorer
  run sh stranger.sh
  read answers/
END

cat > inner.rules <<'END'
helper scorer
  run touch ready; for i in $(seq 100); do [ -e asked ] && break; sleep 0.05; done; "$GATEKEEPER" get answers/key.txt
  read answers/
END

cat > stranger.sh <<'END'
# This scorer is a stranger to the inner run, whose helper has the same name.
"$GATEKEEPER" run --rules inner.rules --papers papers --results inner &
for i in $(seq 80); do [ -e ready ] && break; sleep 0.05; done
export GATEKEEPER_SOCKET=inner/socket
"$GATEKEEPER" get answers/key.txt; echo "get $?"
"$GATEKEEPER" list; echo "list $?"
"$GATEKEEPER" marks m m; echo "marks $?"
touch asked
wait $!; echo "run $?"
grep -c '"outcome":"refused","pid"' inner/access.log
ls inner/marks
END

expect_run 0
expect_output 'get 1' 'list 1' 'marks 1' 'b d a' 'run 0' 3
grep -q "the caller wasn't traced to a helper" errors

# A helper may talk to the socket itself, and marks that are cut off or miscounted change nothing.
new_exam
cat > rules <<'END'
helper a
  run python3 talk.py
  read answers/

helper total
  run "$GATEKEEPER" get-marks a/m; ls -A results/marks/a; grep -o '"outcome":"[a-z]*","helper":"a"' results/access.log | cut -d '"' -f 4
  after a
END

cat > talk.py <<'END'
import socket
for sent in [b'get answers/key.txt\n', b'marks m\n6\nann 7\nend\n', b'marks m\n6\nann 9\n', b'marks m\n3\nann 9\nend\n', b'as total list\n']:
    s = socket.socket(socket.AF_UNIX)
    s.connect('results/socket')
    s.sendall(sent)
    s.shutdown(socket.SHUT_WR)
    print(s.makefile().read().replace('\n', '|'))
END

expect_run 0
expect_output 'ok|6|b d a|end|' 'ok|ok|' 'ok|failed the other end hung up|' \
  'ok|failed the body wasn'"'"'t the size that it said|' 'refused there'"'"'s no such request|' \
  'ann 7' m granted granted saved granted failed granted failed refused

# The client's exit code tells a refusal from a request that couldn't be made.
new_exam
echo 'ann 7' > m
echo 'no option' > papers/-h
cat > rules <<'END'
helper a
  run sh client.sh
  read -h
END

cat > client.sh <<'END'
"$GATEKEEPER" get -- -h
echo 'ann 9' | "$GATEKEEPER" marks m /dev/stdin; echo "pipe $?"
"$GATEKEEPER" marks m absent; echo "absent $?"
"$GATEKEEPER" marks ../b/m m; echo "slash $?"
"$GATEKEEPER" get "$(printf 'a\nb')"; echo "break $?"
(unset GATEKEEPER_SOCKET; "$GATEKEEPER" list); echo "unset $?"
find results/marks -type f
END

expect_run 0
expect_output 'no option' 'pipe 2' 'absent 2' 'slash 1' 'break 2' 'unset 2'
grep -q "GATEKEEPER_SOCKET isn't set" errors

# A star stands for any part of one name, and never for a subfolder.
new_exam
mkdir -p papers/scripts/ann/old papers/scripts/bob
for path in ann/q1-a.txt ann/q2-a.txt ann/old/q1-a.txt bob/q1-.txt bob/q1-b.txt.bak q1-c.txt; do
  echo $path > papers/scripts/$path
done

cat > rules <<'END'
helper checker
  run "$GATEKEEPER" list | sort; "$GATEKEEPER" get scripts/bob/q1-.txt; "$GATEKEEPER" get scripts/ann/old/q1-a.txt; echo "get $?"
  read scripts/*/q1-*.txt
END

expect_run 0
expect_output scripts/ann/q1-a.txt scripts/bob/q1-.txt bob/q1-.txt 'get 1'

# The results folder is private, is for one run at a time and can't be among the papers.
new_exam
cat > rules <<'END'
helper a
  run sh second.sh
END

cat > inner.rules <<'END'
helper b
  run echo started
END

cat > second.sh <<'END'
"$GATEKEEPER" run --rules inner.rules --papers papers --results results 2>&1; echo "shared $?"
"$GATEKEEPER" run --rules inner.rules --papers papers --results papers/out; echo "inside $?"
ls papers
stat -c %a results
END

expect_run 0
expect_output 'gatekeeper: another gatekeeper is using results' 'shared 2' 'inside 2' answers \
  essays 700
grep -q "separate folders" errors

# A helper that can't start ends the run in the same way, whether or not it has waited.
new_exam
cat > rules <<'END'
helper trial
  run sh trial.sh
END

cat > trial.sh <<'END'
# Linux won't start b, whose command is too long. The first time it waits for nothing, and then for a.
for wait in '' 'after a'; do
  { printf 'helper a\nrun true\nhelper slow\nrun exec sleep 30\nhelper c\nrun echo c\nafter b\nhelper b\n%s\nrun ' "$wait"; head -c 3000000 /dev/zero | tr '\0' x; } > inner.rules
  "$GATEKEEPER" run --rules inner.rules --papers papers --results inner 2> errors; echo "run $?"
  grep -c "can't start b" errors
  grep -c 'slow was stopped' errors
  [ -e inner/socket ] || echo 'no socket'
done
END

expect_run 0
expect_output 'run 2' 1 1 'no socket' 'run 2' 1 1 'no socket'
