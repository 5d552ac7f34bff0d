# Reviews

## 2027-01-06, of 5e3e4d9
Tried on the built program, as root, and found sound:
- The README's examples, and `--only` with empty, wrong and repeated names, and with helpers that wait.
- Odd names through all five requests (not UTF-8, 255 bytes, CR, a leading dash), rules with CR LF or from a pipe, and closed or full output.
- Links in the papers and the results, a hard link, a named pipe, `..`, a stranger, a helper that kills its parent, and one gatekeeper inside another.
- Two runs at once, a kill during a save and then a restart, a log that's cut short, and files and folders that come and go during lists.
- A reader and a sender that each pause for 70 s, 20,000 papers, 20,000 `read` lines (8 s), 8,000 files of marks, and a chain of 1,000 helpers (19 s).

### Bugs, worst first
**1. A file that changes while it's sent can be accepted as a mix of two versions.**
- Input: papers/big is 2,000,000 bytes of `A`. The file `new` is as many of `B`, with the same time of modification (`touch -r papers/big new`). A helper runs `"$GATEKEEPER" get big | { sleep 1; cp -p new papers/big; cat > got; }`.
- Or, with no times set by hand: a program maps a file, fills it with `A`, and then fills it with `B` through the same mapping while it's being sent. I tried a 20 MB paper with `get`, and 50 MB of marks with `marks m m`.
- Right answer: the request fails and nothing is saved, as after a plain `cp`. NOTES.md says, "A paper or a file of marks that changes while it's being sent isn't accepted."
- What it did: the client and the run exited with 0, with no warning. `got` had 393,216 `A`s and then 1,606,784 `B`s. The mapped paper was mixed too, and the marks were saved as 786,432 `A`s and 49,213,568 `B`s. (A `cp -p` that's caught while the file is short does fail.)

**2. A run hangs, with no message, when helpers ask for papers while they read a long reply.**
- Input: `ulimit -n 1024`, and 130 helpers that each run the line below. register.txt has 40 lines and 600 KB, and each line begins with the name of a small essay.

      "$GATEKEEPER" get register.txt | while read -r who rest; do "$GATEKEEPER" get "essays/$who.txt"; done
- Or, under the same limit: one helper runs `"$GATEKEEPER" list | while read -r p; do "$GATEKEEPER" get -- "$p"; done` on 6,000 papers whose paths have 57 bytes, and 250 others only wait for it, with `run true`.
- Right answer: every paper is served, and the run exits with 0. NOTES.md asks for a limit of only 426 files, or 789 for the second, and says that requests "wait their turn". The first takes 12 s with 120 helpers, and 11 s with all 130 and a limit of 20,000. The second takes 42 s with a limit of 2,048.
- What it did: the first granted 118 requests for the register and no essay, until I stopped it after 100 s. The second granted its `list` and nothing more in 130 s.

**3. A relative results folder whose name begins with `@` can't be used.** This is minor.
- Input: `--results @res`.
- Right answer: it runs, as it does with `--results ./@res`, which is the same folder.
- What it did: it exited with 2, saying `can't listen: listening there isn't allowed`, and told the user to edit package.stet.

### For the owner to decide
I saw each of these. They may be deliberate, but could hurt.
- **A mended total can't be run alone.** `--only total` always skips it and exits with 1, so all that it waits for has to be marked again. This is NOTES.md's open question.
- **Old marks look like new ones.** After `--only scorer`, the total still says 14 though the score is now 8, and the only hint is "total was left out". And if a helper is run again and no longer saves `bob`, the old `bob` stays beside its new marks, unreported.
- **A run can exit with 0 though marks were lost or a candidate was missed.** That happens if a helper ignores a refused or failed request. It also happens if a helper sends marks on the socket itself and ends without waiting for a reply: 12 of 30 such helpers were refused as strangers. Each was printed, but all 30 counted as having succeeded.
- **A folder that's replaced during a run goes unnoticed.** After `mv papers papers.old` and a new papers/ with a corrected essay and a late one, the helper got the old essay and a list without the late one. After results/marks was moved and made again, new marks went to the moved folder. Both runs exited with 0 and said nothing. README.md says that "a paper that's added later is served".
