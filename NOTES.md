# Notes

## Open questions about the spec
None.

## Rules that must always hold
1. Once I'm told that a transaction is committed, its inspections are never lost, changed or
   doubled, whenever the process is killed, even during a checkpoint or a recovery.
2. I never see an inspection that wasn't committed, before a crash or after one. A transaction
   shows whole or not at all.
3. A checkpoint doesn't make me stop writing, or finish my open transactions.
4. A restart replays from the earliest log position that's still needed, even if that's before the
   checkpoint began, and that part of the log is never discarded.
5. A half-written checkpoint is ignored in favor of the last complete one.
6. If a file fails its checksum, I'm told so or it's repaired, and I'm not shown a wrong history.
7. Nothing is recorded or committed by a line that didn't arrive whole.
8. An older page file never shows me a wrong history as if it were right, whatever I run on it.
9. A kill or a power cut alone, at any moment, is never reported as damage and loses no committed
   inspection. That includes the first run on an old store, and falling back from a half-written
   checkpoint.
10. Once I've seen an inspection's number, it means that inspection for good, whatever commits,
    aborts, voids or crashes follow.
11. A correction shows whole or not at all, whenever the process is killed, and `audit` still shows
    what it voided, unchanged.
12. A cabin is never cleared by an inspection that's uncommitted or voided, or because of a void
    that didn't commit.
13. With `--keep-going`, every mistaken line is reported once, in order, with its own number.
14. Input with no mistake gives the same replies, history and exit code with `--keep-going` as
    without it.
15. No transaction commits if a line was mistaken while it was open, or it has an inspection on a
    held date.
16. No void that follows a mistaken line in its run ever commits.
17. Within README.md's limits, an older page file, torn or not, is brought up to date or refused, so
    the right one still fits.

Rules 1 to 9 cover voids as they do inspections, and `audit` and `status` as they do `history`.

## Other rules
- An inspection has a date, an inspector, an outcome (passed or failed) and notes, and belongs to
  one cabin.
- A committed inspection is never erased. A correction is a void, with any new inspection in the
  same transaction.
- A void may have any real date, even one before its inspection's, and be by any inspector.
- NUMBER and DAYS may have leading zeros, but no sign. A NUMBER of 0, or one of any length that's
  too high, is one that no inspection has.
- Being killed includes a power cut.
- A commit keeps to one sync. README.md gives the damage that can go unnoticed as a result.
- A history is in the order that its inspections were recorded, whatever their dates or the order of
  their commits. Cabins are listed by name. An unknown cabin has an empty history.
- A transaction doesn't see its own inspections or voids until it commits.
- A name is one word, and is compared exactly, so `c-12` isn't `C-12`. Notes are the rest of the
  line, of any length. Neither may have control characters, and that includes a tab. Only a
  `record`'s CABIN is kept from having other spaces, and not an inspector's or a transaction's name.
- A date is written as 2027-01-31. Any real date is accepted, even a future one.
- Blank lines, and lines that begin with `#`, are skipped. So is a last comment that's cut off in
  the middle of a character.
- Without `--keep-going`, the first mistake in the input ends the run, so that no transaction commits
  with a part missing. Open transactions are aborted, and earlier commits stand.
- With it, every mistaken line *spoils* all the transactions that are open, whatever it says or
  names. That includes a comment that isn't UTF-8.
- A spoiled transaction stays open, and its later lines are checked as usual. Its `commit` replies
  `aborted NAME`, and says why on standard error. That line isn't a mistake, and isn't counted.
- A spoiled transaction holds the dates of its inspections at once, and of those that it gets later,
  even if it's then aborted. A void's date is neither held nor held back.
- A transaction that's on a held date is spoiled only at its `commit`. So its other dates aren't
  held before then, or at all if it's aborted. One that's already spoiled is reported as spoiled.
- After a mistaken line, a `void` that's malformed or isn't in an open transaction keeps its usual
  message. Any other is told that numbers may have moved, even if no inspection has its number.
- The count is of mistaken lines, so it leaves out `the input ended without a commit` too. Like the
  other counts, it has commas from 1,000 on.
- Transactions that are open when the input ends are aborted, and the exit code is 1.
- If a run dies or its disk fails during a commit, before `committed` is printed, the transaction may
  have committed or not. Look at the history before recording it again.
- If replies can't be saved, as on a full disk, the run still goes on, and its commits stand.
- Any disk error ends the run, even one in a background checkpoint.
- One run has the store at a time, even to read. Another waits for 5 s, and then gives up.
- A run keeps to the store that it opened, even if the folder is moved or a link to it is changed.
  DIR may be a link, but the files in it may not.
- Every command needs permission to write the store, and after a crash it needs some free space.
- A checkpoint that's started while another is being written waits its turn, and a still later one
  takes its place. So checkpoint numbers can have gaps.
- A run that changed anything ends with a checkpoint that leaves nothing to replay.
- The space of an aborted inspection is reused only if it's in its cabin's newest page.
- Damage is found when the part is read, so `history`, `audit` or `status` may print its first lines
  and then fail.
- An older `pages` is accepted if the log brings it up to date. If not, or if it has damage that
  can't be told from a torn older copy, `run` and `recover` refuse it at once. So does `history`
  after a crash. After a clean end, `history` still prints a cabin whose pages are up to date.
  `audit` and `status` do as it does.
- A log that has lost records which were synced is damage, and the store doesn't open. A damaged or
  missing `watermark` file isn't reported, and is written again with the next change.
