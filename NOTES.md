# Notes

## Open questions about the spec
None.

## Rules that must always hold
A *crash* is a kill or a power cut at any moment. That includes during a checkpoint, a recovery, the
first run on an old store, and a fall back from a half-written checkpoint. What these rules say of
inspections covers voids too, and what they say of a history covers `audit` and `status`.

1. Once I'm told that a transaction is committed, its inspections are never lost, changed or
   doubled, whatever crashes follow. A crash alone is never reported as damage.
2. I never see an inspection that wasn't committed, before a crash or after one. A transaction shows
   whole or not at all, and so does a correction.
3. A committed inspection is never erased, so `audit` shows a voided one unchanged. Once I've seen
   its number, that means it for good, whatever commits, aborts, voids or crashes follow.
4. A cabin is never cleared by an inspection that's uncommitted or voided, or because of a void
   that didn't commit.
5. A checkpoint doesn't make me stop writing, or finish my open transactions.
6. A restart ignores a half-written checkpoint in favor of the last complete one. It replays from
   the earliest log position that's still needed, even if that's before the checkpoint began, and
   that part of the log is never discarded.
7. If a file fails its checksum, I'm told so or it's repaired, and I'm not shown a wrong history.
8. An older page file, torn or not, never shows me a wrong history as if it were right, whatever I
   run on it. Within README.md's limits, it's brought up to date or refused, so the right one still
   fits.
9. Nothing is recorded or committed by a line that didn't arrive whole.
10. With `--keep-going`, every mistaken line is reported once, in order, with its own number. Input
    with no mistake gives the same replies, history and exit code as it does without the option.
11. No transaction commits if a line was mistaken while it was open, or it has an inspection on a
    held date. No void that follows a mistaken line in its run ever commits.

## Other rules
These are the ones that neither SPEC.md nor README.md gives.

### Input
- Words are separated by spaces or tabs. A name is one word, and is compared exactly, so `c-12`
  isn't `C-12`. Notes are the rest of the line, of any length. Neither may have control characters,
  and that includes a tab.
- Any real date is accepted, even a future one. A void's may be before its inspection's, and it may
  be by any inspector.
- NUMBER and DAYS may have leading zeros, but no sign. A NUMBER of 0, or one of any length that's
  too high, is one that no inspection has.
- Blank lines, and lines that begin with `#`, are skipped. A comment that isn't UTF-8 is a mistaken
  line, unless it's the last and has no line ending.
- A byte-order mark is skipped at the start of the input, and nowhere else.
- Transactions that are open when the input ends are aborted, and the exit code is 1.

### Histories
- A history is in the order that its inspections were recorded, whatever their dates or the order of
  their commits. Cabins are listed by name. An unknown cabin has an empty history.
- A transaction doesn't see its own inspections or voids until it commits.

### Going on after a mistake
- A spoiled transaction stays open, and its later lines are checked as usual. It holds the date of
  each of its inspections at once, even if it's then aborted.
- A transaction that's on a held date holds its other dates only from its `commit`, so not at all if
  it's aborted. One that's also spoiled is reported as spoiled.
- A void's date is neither held nor held back.
- After a mistaken line, a `void` that's malformed or isn't in an open transaction is reported for
  that. Any other is told that numbers may have moved, even if no inspection has its number.
- The count is of mistaken lines, so it leaves out a spoiled transaction's `commit`, and `the input
  ended without a commit`. Like the other counts, it has commas from 1,000 on.

### The store
- One run has the store at a time, even to read. Another waits for 5 s, and then gives up.
- A run keeps to the store that it opened, even if the folder is moved or a link to it is changed.
  DIR may be a link, but the files in it may not.
- Every command needs permission to write the store, and after a crash it needs some free space.
- A checkpoint that's started while another is being written waits its turn, and a still later one
  takes its place. So checkpoint numbers can have gaps.
- A run that changed anything ends with a checkpoint that leaves nothing to replay.
- The space of an aborted inspection is reused only if it's in its cabin's newest page.

### Failures and damage
- Any disk error ends the run, even one in a background checkpoint.
- If a run dies or its disk fails during a commit, before `committed` is printed, the transaction
  may have committed or not. Look at the history before recording it again.
- If replies can't be saved, as on a full disk, the run still goes on, and its commits stand.
- Damage is found when the part is read, so `history`, `audit` or `status` may print its first lines
  and then fail.
- A log that has lost records which were synced is damage, and the store doesn't open. A damaged or
  missing `watermark` file isn't reported, and is written again with the next change.
