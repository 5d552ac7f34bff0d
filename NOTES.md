# Notes

## Rules that must always hold
1. A helper gets only the papers that my rules give it.
2. Access follows who is really calling, whatever name it claims. A stranger, or a process with a recycled ID, gets nothing.
3. No request gets a file from outside the papers folder, even if a link is swapped in at the last moment.
4. Marks are saved whole or not at all. A helper that dies while sending leaves the earlier marks intact.
5. A helper can't write over another helper's marks.
6. Every grant and refusal is in the log, and nothing is handed over or saved before its grant is.
7. No helper starts unless every `read` line gave a paper, and had none hidden from it, when it was checked. With `--only`, that's the lines of the helpers that I named. A run that the check stops leaves my marks and my log exactly as they were.
8. What a helper gets as another's marks is exactly what that one saved in this run, and it gets them only if its own `after` line names that one.
9. No helper starts before all those it names have succeeded, and none starts twice.
10. A helper whose last marks of some name couldn't be saved never counts as having succeeded.
11. A run exits with 0 only if every helper in the rules ran and succeeded, and no link, name or folder that can't be listed hid a helper's papers from `list`. With `--only`, that's every helper that I named.
12. A helper that's left out never starts, and the gatekeeper leaves its marks exactly as they were.
13. Helpers that each make at most two requests at once never hang a run for want of room.

## Other rules that a user would notice

### Starting a run
- The rules are read once, at the start. A mistake in their form or a wrong `--only` is reported alone, ahead of everything else. Mistakes within a line or a helper come first, then the first `after` line that names no helper, then the first that's part of a circle, and then an `--only` that names no helper.
- `--only` takes one whole name, and one that begins with a dash is written `--only=-NAME`.
- Within one line, the check reports what hides papers in the order of the paths, and then that the line gives none, if so. A line break in a path is shown as `\x0a`.
- The papers and results folders can't be inside one another, and only one run at a time can use a results folder.
- The socket is in the results folder, so a relative `--results` of over about 90 bytes stops the run. An absolute one works, though a helper that connects by itself may then need a shorter path.

### Helpers
- Helpers run in the author's working folder, with the author's output and variables, apart from those that begin with STET_. When a helper ends, whatever it left running is killed.
- In a terminal, each helper takes one of the system's pseudo-terminals, and ignores SIGHUP. What it prints to /dev/tty goes to standard error if standard output isn't a terminal. If both are terminals, all that it prints goes to standard output.
- A helper's outcome is settled once it has ended, its lists have been made and the marks that it sent whole have been saved, however long that takes. A save that it handed to a process that outlives it isn't waited for once it stalls. If that's finished later, it's offered only to helpers that start after it. If it fails, those that still wait for the helper are skipped.

### Callers and requests
- A connection belongs to the process that made it, even if that hands it to another.
- A caller that Linux won't confirm is a stranger. That's one in a sandbox's user or network namespace, one that has ended or whose main thread has, and a non-dumpable one, unless the author is root. A non-dumpable helper can still run `$GATEKEEPER` to ask.
- A request's line has to come within a minute, and can have 64 KB. A stranger gets that minute too, so that the log can say what it wanted, and enough silent ones keep the helpers waiting for that long. Papers and marks have no limit on size or time.
- A refusal doesn't by itself fail the run, and the helper decides whether it can go on. But it's printed, so while nobody reads the gatekeeper's standard error, as in a pager, it holds up every request.
- Up to 8,192 requests are answered at once, or two for each helper that could be running if that's more. It's never over a quarter of the open files that the helpers leave. The others' wait is timed from when the queue was last empty, so one that moves but never empties is reported too.
- In counting the helpers that could be running together, each that waits takes the place of the first that it names whose place is still free. For tangled `after` lines, that may count too many.

### Papers and lists
- A paper that's forbidden gets the same refusal whether or not it exists.
- `list` includes odd files that the rules match, such as named pipes, so that asking for one shows the mistake.
- What `list` has to leave out is reported on the gatekeeper's standard error. A name with a line break that no line reaches is reported too, but doesn't fail the run.
- Something that begins to hide papers during the run fails it only if a `list` meets it, even if it's gone again by the end. Each of the helper's lines counts by itself, as in the check, so a link that one line gives still fails the run if it hides another's papers.

### Marks
- A name for marks can't have a slash, or begin with a dot. Marks that arrive whole replace those of the same name, even from an earlier run.
- Marks whose grant couldn't be logged count as lost. A save makes up for lost marks only if it was both asked for after them and finished after them.
- If the disk fails at the last step of a save, the helper and the log are told `failed`, though the new marks may be there, whole.
- Marks count as changed if their bytes or their time of modification differ, and as replaced even by an exact copy. A new mode or a second hard link doesn't matter, so long as they can be read.

### The log
- The gatekeeper waits for as long as another program locks access.log, and so does every request. Only a signal puts a limit on that.
- An entry that's being written just as the log is emptied, removed or replaced is written again, so it may appear twice, and requests wait while that keeps happening.
- An entry that can't be written to the log goes to standard error.

### Ending a run
- At SIGINT, SIGTERM or SIGHUP, nothing more is granted, marks that are on their way may be dropped, and helpers have 3 seconds before they're killed. One that's stopped hasn't succeeded, so those that name it are reported as skipped. The gatekeeper has a minute to finish its log, unless there's a second Ctrl-C.
- If a helper can't be started, even one that has waited for others, the run ends as it does at a signal.
- After the last helper's outcome is settled, other requests that are under way have 200 ms to finish. However a run ends, each caller that's still waiting is refused and logged.
