# Reviews

## 2027-01-06, at ed585ff

**No bug found.** But the documented rules allow the harms below, and most of them clear a cabin
that shouldn't run.

### Tried, on the built program
- About 9,000 random runs of `--keep-going`, with overlapping transactions, voids, typos, notes
  around a page in size, and caches from 1 page. About 4,200 were ended by a kill or a disk error at
  a system call. Recoveries got such faults too, and the last checkpoint was often cut short.
  `audit`, `status` and the reported line numbers always matched a separate model.
- Typos in `begin`, `record`, `commit` and `abort`, reused names, joined lines, odd bytes and line
  endings, the edges of DATE and DAYS, the option in wrong places, and full or closed output.
- A log cut short, files replaced during a run, links, and a store inside another. Piping `history`
  into `run` on one store works, or is refused after 5 s.
- 300,000 voids, a spoiled round of 500,000 records, 50,000 cabins and a 50 MB note: each under 1 s.
- Power cuts weren't tried.

### For the owner to decide
Each was seen, and the worst is first. `/` separates lines. 1 to 4 use `run --keep-going` on a new
store. Their typo is reported, but its effect on the cabin isn't.

1. **Mending a round as README.md says can clear a failed cabin.** Load `begin am / record am C-12
   2027-01-06 ann passed / record am C-13 2027-1-6 ann passed / commit am / begin pm / record pm
   C-12 2027-01-06 bo failed grip worn / commit pm`. Mend `am`, and run just that again.
   `status 2027-01-06` says `C-12 cleared 2 2027-01-06 ann passed`, since the morning's pass now
   comes last. The file without its typo gives `C-12 stopped`.
2. **After an aborted round, a `void` in the same file hits another inspection.** Load `begin a /
   record a C-12 2027-1-4 ann passed / commit a / begin b / record b C-12 2027-01-05 bo passed /
   record b C-12 2027-01-05 ann failed grip worn / commit b / begin fix / void fix C-12 2 2027-01-05
   bo meant C-21 / commit fix`. Ann's failure is voided for good, and C-12 is `cleared` that day.
   Without the typo, bo's pass is voided and it's `stopped`. README.md warns against such a NUMBER.
3. **A round can still commit without its failure.** Load `begin t / record t A 2027-01-06 ann
   passed / checkpoint record t A 2027-01-06 ann failed / commit t`, which has lost a line break.
   It replies `committed t`, and A is `cleared`. NOTES.md lets no mistaken `checkpoint` spoil a
   transaction, though its rule 2 wants each whole or not at all.
4. **A round that was to be thrown away can still commit.** Load `begin t / record t A 2027-01-06
   ann passed / abort t begin t / record t B 2027-01-06 ann passed / commit t`. A's pass commits,
   and clears it. It commits too with `abort T / begin T` in place of the third line. NOTES.md
   spoils `t` only at a second `begin` of that very name.
5. **A lost `watermark` and a damaged end of the log lose a commit silently.** Commit a pass and
   then a failure, kill the run, cut one byte off the log and remove `watermark`. `status` says
   `cleared`, with exit code 0. With `watermark` there, it reports damage. README.md names this
   limit, and says that a power cut can do the same as losing that file.
6. **A store from before fingerprints takes an older `pages` on trust.** Copy test/old-stores/ended,
   and put older-pages in place of its `pages`. `history` prints two of the four inspections, with
   exit code 0. README.md names this too.
7. **Two kinds of typed-up text go wrong with no mistake reported.** A file with bare CR line
   endings that begins with a comment is all one comment, so nothing is recorded, with exit code 0.
   And a failure for `C-12` followed by a no-break space goes to a second cabin that looks the same,
   while C-12 stays `cleared`.

## 2027-01-07, at 1ef4b22

**One bug, in a narrow case.** This review looked where the one above didn't, and doesn't repeat
its list for the owner.

### Bug: an older `pages` with a torn page is accepted, and then the right file no longer fits
It takes a copy of `pages` from just after a power cut, before recovery, that's put back later.
Here `dd` makes that copy: of the last write of A's page, only the first sector reached the disk.

    add() { printf 'begin t\nrecord t %s\ncommit t\n' "$*" | cabins s run; }
    add A 2027-01-04 ann passed
    add B 2027-01-04 ann passed
    cp s/pages older
    add A 2027-01-05 ann failed $(seq 200)
    cp s/pages right
    dd if=right of=older bs=512 count=1 conv=notrunc
    cp older s/pages
    cabins s recover
    add B 2027-01-06 bo failed
    cabins s status 2027-01-06
    cp right s/pages
    cabins s status 2027-01-06

- **The right answer.** `recover` and the last `add` exit with 4, and the last `status` works.
  NOTES.md says that if the log doesn't bring an older `pages` up to date, "`run` and `recover`
  refuse it at once, so that the right file still fits". Without the `dd` line, that's what happens.
- **What it did.** `recover` exits with 0, and the `add` prints `committed t`. The first `status`
  exits with 4: `page 0 can't be read`. With the right file back, as README.md advises, `status`,
  `recover` and `history B` exit with 4 too: `page 1 isn't as it was last written`. So neither file
  gives the whole history any more. No wrong history was shown.

### Tried, on the built program
- About 49,000 power cuts, simulated from the system calls of 2,000 runs and recoveries, with
  unsynced sectors and file names lost in any order. They were chained with kills, and some began
  from the old stores. `audit` always matched a separate model, and never reported damage.
- About 45,000 swaps of `pages` for what it held at an earlier moment, even in mid-recovery, some
  with the last checkpoint cut short. That found the bug, and never a wrong history.
- 770 runs that took stores through three earlier releases and this one, with kills and power cuts.
- A background checkpoint that fails while the input is busy or idle, signals, 200 runs at once on a
  new store, slow and non-blocking pipes, and input that comes a byte at a time.
- Every Unicode character in an inspector's name and in notes, and cabins named like options.
- Ten years of rounds with daily voids or checkpoints, with a small cache, and after 20 aborted loads.

### For the owner to decide
Each was seen, and the worst is first. `/` separates lines.

1. **A mistyped `commit` joins its round to the next of that name.** With `--keep-going`, load
   `begin r / record r A 2027-01-04 ann passed / commit rr / begin r / record r A 2027-01-05 bo
   passed / commit r`. Lines 3 and 4 are reported, and one `committed r` commits both rounds. Nothing
   says so, and whoever mends the first round and runs it again records it twice. If the second round
   ends with `abort r`, the first is thrown away with it.
2. **Restoring a backup over the folder doesn't restore it.** Run `tar cf b.tar s`, commit a round,
   and run `tar xf b.tar`. The newer checkpoint is still there, so `history` exits with 4, and the
   good `pages` has been overwritten. If that round's run was killed, the store opens with exit code
   0 and still has the round. README.md says to "restore the whole folder", but not to empty it first.
3. **Damage to a log that isn't needed shuts the whole store.** After a clean end, `recover` replays
   nothing. But change one byte of the last `log-N`, or tidy the `log-N` files away, and `history`
   exits with 4, though `pages` holds every inspection. NOTES.md allows this, and no command gets
   them back. Likewise, one bad page ends `status` there, so later cabins get no verdict.
4. **Each `status` statement takes as long as the first.** Ten years of 80 cabins load in 1.5 s, but
   in 190 s with a `status` after each day's round. Each one takes at most about 0.1 s, which is
   within the second that was asked for.
5. **Appending the mistakes to the input never ends.** With one bad line in `f`, `run --keep-going
   < f 2>> f` reads its own reports as more mistakes. `f` had 120 MB when it was stopped after 2 s.
6. **Two more kinds of typed-up text are refused.** A comment in Latin-1 is a mistake, though NOTES.md
   says that comments are skipped. And if two files that each begin with a byte order mark are joined,
   the second's first line is an unknown statement, though it looks right.
