# Notes

## Open questions
- **Is a link that stays inside the papers folder allowed?** The spec only forbids escapes. For now every symbolic link is refused, since one in essays/ could lead to the answer key. So is a file with a second hard link, whose other name could be anywhere.
- **Do marks that are sent again replace the earlier ones?** For now they do, if they arrive whole and under the same name, even in a later run.
- **Should a refusal fail the run?** For now it doesn't. It's logged and printed, and the helper decides whether it can go on.

## Rules that must always hold
1. A helper gets only the papers that my rules give it.
2. Access follows who is really calling, whatever name it claims. A stranger, or a process with a recycled ID, gets nothing.
3. No request gets a file from outside the papers folder, even if a link is swapped in at the last moment.
4. Marks are saved whole or not at all. A helper that dies while sending leaves the earlier marks intact.
5. A helper can't write over another helper's marks.
6. Every grant and refusal is in the log, and nothing is handed over or saved before its grant is.
