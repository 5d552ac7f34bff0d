# Reviews

## 2027-01-06, of 5e3e4d9
Tried on the built program, as root, and found sound:
- The README's examples, and `--only` with empty, wrong and repeated names, and with helpers that wait.
- Odd names through all five requests (not UTF-8, 255 bytes, CR, a leading dash), rules with CR LF or from a pipe, and closed or full output.
- Links in the papers and the results, a hard link, a named pipe, `..`, a stranger, a helper that kills its parent, and one gatekeeper inside another.
- Two runs at once, a kill during a save and then a restart, a log that's cut short, and files and folders that come and go during lists.
- A reader and a sender that each pause for 70 s, 20,000 papers, 20,000 `read` lines (8 s), 8,000 files of marks, and a chain of 1,000 helpers (19 s).

### Bugs, worst first
**1. A file that changes while it's sent can be accepted as a mix of two versions.**
- Input: papers/big is 2,000,000 bytes of `A`. The file `new` is as many of `B`, with the same time of modification (`touch -r papers/big new`). A helper runs `"$GATEKEEPER" get big | { sleep 1; cp -p new papers/big; cat > got; }`.
- Or, with no times set by hand: a program maps a file, fills it with `A`, and then fills it with `B` through the same mapping while it's being sent. I tried a 20 MB paper with `get`, and 50 MB of marks with `marks m m`.
- Right answer: the request fails and nothing is saved, as after a plain `cp`. NOTES.md says, "A paper or a file of marks that changes while it's being sent isn't accepted."
- What it did: the client and the run exited with 0, with no warning. `got` had 393,216 `A`s and then 1,606,784 `B`s. The mapped paper was mixed too, and the marks were saved as 786,432 `A`s and 49,213,568 `B`s. (A `cp -p` that's caught while the file is short does fail.)

**2. A run hangs, with no message, when helpers ask for papers while they read a long reply.**
- Input: `ulimit -n 1024`, and 130 helpers that each run the line below. register.txt has 40 lines and 600 KB, and each line begins with the name of a small essay.

      "$GATEKEEPER" get register.txt | while read -r who rest; do "$GATEKEEPER" get "essays/$who.txt"; done
- Or, under the same limit: one helper runs `"$GATEKEEPER" list | while read -r p; do "$GATEKEEPER" get -- "$p"; done` on 6,000 papers whose paths have 57 bytes, and 250 others only wait for it, with `run true`.
- Right answer: every paper is served, and the run exits with 0. NOTES.md asks for a limit of only 426 files, or 789 for the second, and says that requests "wait their turn". The first takes 12 s with 120 helpers, and 11 s with all 130 and a limit of 20,000. The second takes 42 s with a limit of 2,048.
- What it did: the first granted 118 requests for the register and no essay, until I stopped it after 100 s. The second granted its `list` and nothing more in 130 s.

**3. A relative results folder whose name begins with `@` can't be used.** This is minor.
- Input: `--results @res`.
- Right answer: it runs, as it does with `--results ./@res`, which is the same folder.
- What it did: it exited with 2, saying `can't listen: listening there isn't allowed`, and told the user to edit package.stet.

### For the owner to decide
I saw each of these. They may be deliberate, but could hurt.
- **A mended total can't be run alone.** `--only total` always skips it and exits with 1, so all that it waits for has to be marked again. This is NOTES.md's open question.
- **Old marks look like new ones.** After `--only scorer`, the total still says 14 though the score is now 8, and the only hint is "total was left out". And if a helper is run again and no longer saves `bob`, the old `bob` stays beside its new marks, unreported.
- **A run can exit with 0 though marks were lost or a candidate was missed.** That happens if a helper ignores a refused or failed request. It also happens if a helper sends marks on the socket itself and ends without waiting for a reply: 12 of 30 such helpers were refused as strangers. Each was printed, but all 30 counted as having succeeded.
- **A folder that's replaced during a run goes unnoticed.** After `mv papers papers.old` and a new papers/ with a corrected essay and a late one, the helper got the old essay and a list without the late one. After results/marks was moved and made again, new marks went to the moved folder. Both runs exited with 0 and said nothing. README.md says that "a paper that's added later is served".

## 2027-01-06, second review, of eb14313
The code is the same as above, and I didn't retry that review's bugs. Tried on the built program, as root, and found sound:
- What a helper inherits (files, signals, limits and variables), `nohup`, an ignored SIGCHLD, `kill 0` in a helper, the 3 seconds to clean up, a closed terminal, and the program being replaced during a run.
- Unreadable papers and folders, with root's capabilities dropped, and marks or a log that outgrow `ulimit -f`.
- Some 40 spellings of `--results`, marks sent from links, /dev/stdin and an empty file, names that end in ` (deleted)`, and rules with a byte order mark.
- The gatekeeper suspended for 70 s, its standard error unread for 75 s, the log locked for 5 minutes, and a helper that takes 11 minutes.
- 100,000 papers in one folder, folders 300 deep, a 5 GB paper, 2,000 helpers that wait for one, 300 saves of one name at once, and a draft followed at once by final marks.

### Bugs, worst first
**1. Marks that were sent whole can be lost, and a total made from older ones, in a run that exits with 0.**
- Input: these rules, run under `ulimit -f 8` in place of a full disk. The file `m` holds the draft `ann 7`.

      helper a
        run "$GATEKEEPER" marks m m && python3 send.py
      helper total
        after a
        run "$GATEKEEPER" get-marks a/m > t && "$GATEKEEPER" marks t t
- send.py sends the final marks on the socket. It waits for the first `ok` and not the second, as README.md allows:

      import os, socket
      s = socket.socket(socket.AF_UNIX); s.connect(os.environ['GATEKEEPER_SOCKET'])
      s.sendall(b'marks m\n'); assert s.recv(3) == b'ok\n'
      b = b'ann 9\n' * 2000
      s.sendall(b'%d\n' % len(b) + b + b'end\n')
- Right answer: the run exits with 1, and no total is made from the draft. README.md says, "Marks that it has sent whole count without the second." Unlike the helpers in the first review, this one follows README.md and ignores no reply that it's told to read.
- What it did, 5 times of 5: it printed `a: "marks m" failed`, but counted `a` as having succeeded, saved a total of `ann 7` and exited with 0. Without the limit, the total has `ann 9`. A read-only results/marks/a/m, with root's capabilities dropped, also loses the marks with exit 0.

**2. In a terminal, a helper that uses the terminal is frozen, and the run hangs with no message.**
- Input: from an interactive shell, in a git repository, run a helper with `run git log -1 --oneline; "$GATEKEEPER" marks m m`. Git's pager needs no input for one line.
- Or `run more m`, or a password prompt (`python3 -c 'import getpass; getpass.getpass()'`), or just `run echo marking` after `stty tostop`.
- Right answer: the line is printed and the marks are saved, or else the helper fails and the run says so. NOTES.md gives helpers "the author's output". The same `git log` ends at once under `sh -c` in that terminal, and the run exits with 0 if its output is piped to `cat`.
- What it did: it printed nothing and saved nothing, until I pressed Ctrl-C after 65 s. `ps` showed the helper as stopped (`T`). The other three were stopped in the same way, and the password prompt never appeared.

**3. Removing access.log during a busy run fails a request that the rules allow.**
- Input: four helpers with `read a.txt` each run the line below. After 0.4 s, `rm results/access.log`, once.

      for i in $(seq 100); do "$GATEKEEPER" get a.txt > /dev/null || exit 1; done; "$GATEKEEPER" marks m m
- Right answer: every request is served and the run exits with 0, as it does after `mv`. NOTES.md says, "If access.log is moved or removed during a run, a new one is begun."
- What it did, 4 times of 5: a `get` failed with `results/access.log: it has changed since it was read`, so that helper saved no marks and the run exited with 1. Emptying the log, with `: > results/access.log`, did the same.

**4. A run that ends can cut off another run's helpers.** This is minor.
- Input: start a run whose helper is `sleep 2`. After 1 s, `mv results old`, and start a second run, in a new results/, whose helper is `sleep 3; "$GATEKEEPER" marks m m`.
- Right answer: the second run saves its marks, since it has a folder of its own, or else it's refused at its start.
- What it did: the second run's socket vanished when the first run ended. Its helper got `connection refused`, and it exited with 1 and no marks.

**5. Two false errors.** These are minor.
- `--results res/.` exits with 2, saying that it's "an invalid path". It should run, as `--results res`, `--results .` and `--papers papers/.` do.
- With 50 helpers that are just `run true`, 20 runs printed `can't trace a process: "/proc/…/stat": the system reported an error` five times in all. Nobody had called and every run exited with 0, so there was nothing to report.

### For the owner to decide
I saw each of these. They may be deliberate, but could hurt.
- **Helpers that share a background server count as one helper.** scorer started tmux, and essays then ran its work through the same tmux. That work got the answer key, and its marks were saved in marks/scorer/. The log named only scorer, and the run exited with 0.
- **A half-commented helper gives its papers to the one above.** With scorer's `helper` and `run` lines commented out and its `read key.txt` left in, essays got the key, with no warning.
- **The check passes on a folder that has no real papers.** `read essays/` is satisfied by a lone `.gitkeep`, or by a link that would be refused.
- **A repeated `--papers` or `--results` is taken silently,** and only the last counts, though a repeated `--only` adds up.
- **A killed gatekeeper leaves part of a file among the marks.** After `kill -9` during a save, a hidden `.m.….saving~` of 316 MB was still in marks/a/ after a later run that saved another name. Earlier marks stay whole.
