# cabins

`cabins` keeps the inspection history of a cable car's cabins, and says which of them may run. You
record each round of inspections as a transaction, which is saved in full or not at all. If the
process is killed or the power fails, the next run has every committed inspection and no other.

The history is kept in a folder, called the *store*, by the program's own storage engine. Many of
its rules are proved, but that promise as a whole is only tested, as
[the last section](#whats-proved-and-whats-tested) explains.

## Record a round, and see which cabins may run

From the top of the project, build the program, and move to an empty folder to try it:

```sh
stet build -o tmp/cabins
export PATH="$PWD/tmp:$PATH"
cd "$(mktemp -d)"
```

Now record a round in a new store named `lift`, and ask which cabins may run on 7 January, if a pass
is good for one more day:

```sh
cabins lift run <<END
begin round
record round C-12 2027-01-06 ann failed grip worn
record round C-13 2027-01-06 ann passed
record round C-14 2027-01-04 bo passed
commit round
END
cabins lift status 2027-01-07 1
```

That prints:

```text
committed round
C-12 stopped 1 2027-01-06 ann failed grip worn
C-13 cleared 1 2027-01-06 ann passed
C-14 overdue 1 2027-01-04 bo passed
```

Only C-13 may run, since it's the only one that's `cleared`.

Each cabin whose history isn't empty gets a verdict, followed by the deciding inspection and its
number. That's the one with the latest date that isn't after DATE, and of several on that date, the
last in the history.

| Verdict | The deciding inspection |
|-|-|
| `stopped` | failed, however long ago |
| `cleared` | passed at most DAYS days before DATE. DAYS is from 0 to 9999, and 0 if left out. |
| `overdue` | passed earlier than that |
| `uninspected` | doesn't exist |

## Correct an inspection

A committed inspection is never erased, but it can be *voided*, by its number. Suppose that ann's
pass for C-13 was meant for C-31. One transaction puts that right:

```sh
cabins lift run <<END
begin fix
void fix C-13 1 2027-01-07 ann meant C-31
record fix C-31 2027-01-06 ann passed
commit fix
status 2027-01-07 1
audit C-13
END
```

That prints:

```text
committed fix
C-12 stopped 1 2027-01-06 ann failed grip worn
C-14 overdue 1 2027-01-04 bo passed
C-31 cleared 1 2027-01-06 ann passed
3 cabins
C-13 1 2027-01-06 ann passed
C-13 1 voided 2027-01-07 ann meant C-31
1 inspection
```

C-13 now has an empty history, so it gets no verdict, and only `audit` shows what it had.

An inspection gets its number when it commits, and keeps it for good. Those from a release without
numbers are numbered in history order. That release can't be used on a store once this one has
written to it. A committed void counts whatever its own date, and can't be taken back.

## Commands and statements

DIR is the store's folder, and a DATE is written as 2027-01-31.

| Command | What it does |
|-|-|
| `cabins DIR run` | Runs statements from standard input as they arrive. Creates the store if it's new. |
| `cabins DIR history [CABIN]` | Prints the committed inspections of one cabin, or of all, unless they're voided. |
| `cabins DIR audit [CABIN]` | Prints them by number, with those that are voided, and their voids. |
| `cabins DIR status DATE [DAYS]` | Says which cabins may run on DATE. |
| `cabins DIR recover` | Recovers the store, as every command does, and says what that took. |

`--cache-pages N` sets how many 4 KB pages stay in memory (1,024). `run --checkpoint-every N` sets
after how many log records a checkpoint starts by itself (20,000).

The first mistake in the input ends the run, so that no transaction commits with a part missing.
Open transactions are aborted, and earlier commits stand. With `run --keep-going`, the run goes on.

| Statement | What it does |
|-|-|
| `begin NAME` | Opens a transaction. Several can be open at once. |
| `record NAME CABIN DATE INSPECTOR OUTCOME [NOTES]` | Adds an inspection to it. OUTCOME is `passed` or `failed`. |
| `void NAME CABIN NUMBER DATE INSPECTOR REASON` | Voids a committed inspection, once NAME commits. |
| `commit NAME` | Prints `committed NAME` once its inspections and voids are on the disk. |
| `abort NAME` | Undoes it. |
| `history [CABIN]`, `audit [CABIN]`, `status DATE [DAYS]` | Prints what the command does, and then a count of inspections or cabins. |
| `checkpoint` | Starts a checkpoint, and goes on without waiting for it. |
| `wait` | Waits until the last checkpoint that was started is complete. |

A statement counts only once its line ending (LF, or CR LF) has arrived, so **a hand-written file
needs its last newline**. A last line without one isn't run, and is a mistake unless it's blank or a
comment.

Two slips in a typed-up file aren't reported as mistakes:
- A bare CR isn't a line ending. A file that has only those, and begins with a comment, is all one
  comment. It records nothing, and the exit code is 0.
- If the line break between two `record` lines is lost, the second becomes the first's notes.

A `record` whose CABIN has any Unicode space, U+200B or U+FEFF is a mistake, since that would be a
second cabin that looks the same. One that's already stored under such a name can still be read and
voided. **Other look-alikes aren't noticed,** such as a Cyrillic `С` for a `C`, or a dash for a
hyphen.

The exit code is 1 for a mistake in the input, 2 for a wrong command line, 3 if the store is missing
or in use or the disk fails, 4 if the store is damaged, 101 if output couldn't be written, and 141
if its reader went away. NOTES.md has the smaller rules.

## Loading a file with typos

With `--keep-going`, one run reports every mistaken line, and commits the rounds that are safe:

```sh
cabins yard run --keep-going <<END
begin mon
record mon C-12 2027-01-04 ann passed
commit mon
begin tue
record tue C-12 2027-01-05 bo passed
record tue C-13 2027-1-5 bo failed grip worn
commit tue
begin wed
record wed C-12 2027-01-06 ann passed
commit wed
END
```

That exits with 1, and prints this. The lines that begin with `cabins:` go to standard error.

```text
committed mon
cabins: line 6: expected a date, such as 2027-01-31
aborted tue
cabins: tue wasn't committed, since a mistaken line may have been part of it
committed wed
cabins: 1 mistake
```

**A mistaken line keeps every open transaction from committing,** whatever it says or names. They're
*spoiled*, and a spoiled transaction's `commit` aborts it.

**A date that has a round to mend is *held* for the rest of the run.** That's any date on which a
spoiled transaction has an inspection, or that's the fourth word of a mistaken line other than a
comment. Any other transaction with an inspection on a held date is spoiled at its `commit`, and
aborted. Otherwise a mended morning's pass would come last in the history, and override a failure
from that afternoon. It isn't counted as a mistake, and standard error names the earliest such date:

    cabins: pm wasn't committed, since 2027-01-06 has a round to mend first

**Mend the rounds that weren't committed, and run just those again, in order, before you trust
`status`.** Holding dates has two limits, and in both a mended round comes after others of its date:
- An unreadable date, such as `2027-1-5`, holds nothing.
- Earlier commits stand, even on a date that's held later. A new run holds no dates, so run the
  mended rounds before any new ones.

**After a run's first mistaken line, every `void` is a mistaken line too,** since a round that
didn't commit moves the numbers of those after it:

    cabins: line 9: numbers may have moved since a mistake, so check this one with audit

Mended rounds get their numbers after those that did commit. So check the NUMBER with `audit` before
you run that `void` again.

## Copies, and damage that can go unnoticed

Copy or restore the whole folder at once, while no run has it. It then opens with that copy's
history.
- **Restore a backup into an empty folder.** If it's unpacked over a newer store, that can give exit
  code 4, or keep the newer commits.
- **Don't tidy the `log-N` files away.** They're needed even after a clean end.

If just `pages` is swapped for an older copy, a history, an audit or a status is right, or else
reports damage to the page file, with exit code 4. The copy is accepted if the log brings it up to
date. If not, **`run` and `recover` refuse it at once,** and nothing can be recorded for any cabin.
After a crash, so do the other commands. After a clean end, they can still read a cabin whose pages
are up to date. Put the right file back, or restore the whole folder.

That includes a copy from just after a power cut, which may have a torn page. Such a file can't be
told from the right one with damage in a page that was among the last to be written, so **that
damage is refused in the same way.** Damage to an earlier page stops only what needs that page. A
power cut alone is never damage, since the log rebuilds what it tore.

These limits remain:
- A commit keeps to one sync. So damage to the log's last writes can go unnoticed after a power cut,
  or if `watermark` is lost too. Committed inspections and voids may then go, or uncommitted ones
  show, and a number may be given again.
- A store from a release that kept no fingerprints is guarded once its next `record` or `void` is
  on the disk. Its `pages` is taken on trust at that point, so an older copy that's already in place
  isn't noticed, and the right one no longer fits. Restore a damaged one first, too: a page whose
  checksum is itself damaged by then stays unreadable.
- An older page passes if it has the same 64-bit hash. That's a guard against accidents, and not
  against forgery.

## How it works

Every change goes into a log first, and reaches its page later. A page that has changed in memory
and isn't yet saved is *dirty*. A checkpoint notes where a restart has to begin in the log, and
writes carry on while it's taken. Here one starts while two transactions are open:

```sh
cabins depot run <<END
begin morning
begin trainee
record morning C-12 2027-01-06 ann failed door seal torn
record trainee C-12 2027-01-06 bo passed
checkpoint
record morning C-13 2027-01-06 ann passed
commit morning
abort trainee
END
cabins depot history C-12
```

That prints:

```text
checkpoint 1 began at position 5: 2 open transactions, 1 dirty page
committed morning
aborted trainee
C-12 2027-01-06 ann failed door seal torn
```

- **Pages** (`pages`). Each cabin has a chain of 4 KB pages. A cached page may be written before its
  transactions commit, but never before its log records are on the disk.
- **Voids** are added to their cabin's pages just as inspections are, so they commit, abort and
  recover in the same way.
- **Numbers** are worked out from the order of commits. That's usually the order in which the
  transactions began, which the pages show. Checkpoints list each transaction that another overtook,
  at about 8 bytes each, for good.
- **The log** (`log-N`). Every change goes here first, and a commit syncs only the log. The record
  that makes a page dirty holds the whole page, so a torn page can be rebuilt.
- **The watermark** (`watermark`). It says how far the log was synced, so that a restart can tell a
  damaged end from a write that a crash cut off. It's exact after a kill, and may lag after a power
  cut.
- **Checkpoints** (`checkpoint-N`). Between two statements, the engine flushes the log, and notes the
  open transactions and the dirty pages, with the position where each page first became dirty. It
  writes out only the pages that were dirty at the last checkpoint too. While statements carry on, a
  second task syncs the page file, saves the checkpoint, and discards the log that neither it nor
  the one before it needs.
- **Fingerprints.** A checkpoint holds a 64-bit hash of each page as it was last written, and a page
  that's read has to match it. So an older `pages` is noticed, though it passes its checksums.
  A command that may write first checks the pages that were written last, before it replays any.
- **Restart.** The engine takes the last complete checkpoint, and replays from the earliest position
  of its dirty pages, which is usually before the checkpoint began. Then it undoes the transactions
  that are still open. A checkpoint lists each one's pages, so undo needs no older log.

## Finding your way in the code

| To see | Start at |
|-|-|
| the command line and the exit codes | src/main.stet |
| how a line of input is read and run | src/session/input_loop.stet, src/statement.stet and src/session.stet |
| spoiled transactions and held dates | src/open_transactions.stet |
| the listings and the verdicts | src/listings.stet and src/status.stet |
| how transactions are written | src/engine.stet and src/tables.stet |
| reading, checkpoints and recovery | the engine's parts, in src/engine/ |
| the files of a store | src/cache.stet, src/wal.stet and src/checkpoint.stet |

A module's tests are beside it. Those in src/main.tests and src/end_to_end/ run the whole command on
a simulated machine, and the scripts in test/ run the built program. Run `stet prove --thorough` for
the proofs, and `stet test --thorough --scripts` for all of the tests.

## What's proved, and what's tested

A proof covers every input, and a test only those that it tries. In short, it's proved that a commit
is synced to the disk before it's acknowledged, that a spoiled transaction never commits, and that a
verdict follows the table above for the inspections that it's given. Finding all of those
inspections is only tested.

Each proof is about one run. That they add up to **no committed inspection lost and no uncommitted
one shown after a crash** is tested, and not proved. Nor is it proved that a command succeeds when
it should.

A *piece* is the part of an inspection or a void that's in one page. A *frame* is a batch of log
records with a checksum.

### Proved

**Commits**
- Each statement that's run, other than an `abort`, was read from a line that has its line ending.
- A `record`, `void`, `commit` or `abort` acts on the transaction that was begun under its name, and
  on no other. A `commit` prints `committed NAME` only after that transaction's commit has returned.
- A commit returns only after its log record, and all that were waiting before it, are written and
  synced. The watermark is raised after that sync, and before the commit returns.
- A frame reads back as it was written, and one that was cut off anywhere doesn't.

It's *only tested* that the input is split into the right lines, that a statement is read rightly
from its line, that records are read out of a file's frames, and that the watermark reads back.

**Going on after a mistake**
- A transaction begins unspoiled. Each mistaken line that the run goes on from spoils all that are
  open, and no statement mends one.
- A transaction doesn't commit if it's spoiled, or has an inspection on a held date. No other's
  `commit` is turned into an abort.
- The dates of a spoiled transaction's inspections are held, and so is a date that's read from a
  mistaken line. They stay held for the rest of the run.
- Nothing is voided after a mistaken line in the same run.

It's *only tested* that the right lines are taken as mistaken, that the date read from one is its
fourth word, that no other date is held, and that running the mended rounds again gives the right
verdicts. It's also only tested that each mistaken line is reported once, in order, with its number
and the right message, and that the option changes nothing for input with no mistake.

**Pages**
- A changed page is written only once the log of its changes is on the disk, and it doesn't leave
  memory until it's written.
- Each logged change is made to its page, and no other page changes. Recording adds only the
  transaction's own pieces, and an abort undoes only its own.
- A page that's read from the file is used only if it matches any fingerprint that the run has for
  it.

It's *only tested* that each page has a fingerprint of what was last written, that other contents
don't match it, and therefore that an older page file is noticed.

**Nothing uncommitted is shown**
- Each inspection that a history prints is read from pieces whose commit has returned in this run,
  or that were in the store when its recovery ended.
- After an abort, nothing that this run added for that transaction is left in any page, even one
  that had been evicted. The page file keeps its old copy until the page is next written, but that
  copy is never read again in this run.
- When a history reads a page, it picks every piece there that this run has committed.

The claims about what pages hold assume that the page file gives back what was written to it. It's
*only tested* that a page reads back from its bytes, that a `record` or a `void` is stored in full
under its own cabin, that recovery leaves just committed pieces, and that a history finds all of a
cabin's pages and prints each inspection whole, once and in order.

**Numbers**
- Once a store keeps the order of commits, each new commit comes last in it, and moves no other.
- A cabin's numbers are worked out in that order, and within a commit in recording order. So a later
  inspection gets the next number, and changes no other.

It's *only tested* that each inspection is matched with its own commit and shown with its own
number, that numbers are the same after a restart, and that `audit` prints every committed
inspection and void, in order, and no other.

**Voids and verdicts**
- A void only adds pieces of its own transaction, so it erases nothing.
- A void is refused unless the run has its inspection listed as committed, and has no other void
  listed for it, committed or open.
- A verdict rests only on inspections and voids that are read from committed pieces. Of the
  inspections that it's given, it ignores just those for which a void was read.
- Among the rest, the deciding inspection and the verdict are as given above. If one of them failed
  by DATE, the cabin is cleared only by a pass that comes after that failure, and not after DATE.

It's *only tested* that a verdict is given all of its cabin's committed inspections and voids and no
others, and therefore that **no failure is missed, and no voided pass clears a cabin**. These are
only tested too:
- The run's lists are right, and so only a committed inspection is voided, and only once.
- `history` leaves out just the voided inspections.
- The printed line has the verdict for the DATE and DAYS that were asked for.

**Checkpoints**
- Starting one leaves the open transactions as they are, and lists them. It lists each dirty page
  with the position where it first became dirty, unless that page has been written. The record at
  that position holds the whole page.
- A session doesn't complete checkpoints itself, and only `wait` asks to wait for one.
- A checkpoint is saved only after the page file is synced, and nothing is discarded until it's
  saved. It's kept, along with an earlier complete one as a spare, and each log file that either
  needs.

It's *only tested* that writes really go on while a checkpoint is being saved, that the spare is the
last complete one before it, and that old files do go.

**Restart**
- It uses the highest-numbered checkpoint in the folder that's complete, and numbers its own after
  all that are there. A checkpoint that was written whole is complete and reads back as it was, and
  one that was cut off anywhere isn't.
- It replays from no later than that checkpoint, or than any of its dirty pages. Each record from
  there to the log's end is passed on once and in order, and each change is redone unless the
  checkpoint says that the page file has it. That the files hold all of those records is checked on
  every restart.
- It leaves no transaction open. Repairing a torn end of the log cuts off no whole frame.

It's *only tested* that the redone and undone pages come out as the committed history.

**The folder**
- A run opens its folder once, and reaches every file through that, and never by its path.

### Tested

The tests cover all that's marked above, along with the lock and the reports of damage. They:
- compare the engine's histories, numbers and voids with plain lists, after a power cut or a disk
  error at each change to the disk, including those that a recovery makes, and after long random
  series of such faults, with and without the latest checkpoint
- compare the cache with plain lists, and check after each step that no page is ahead of the log
- damage, cut and remove each file in turn, after a crash and after a clean end
- put back each page file that a store has had, after a crash and after a clean end, and those
  that a power cut tore
- open and change stores from before fingerprints or numbers, with faults in that first run
- cut the input at every byte
- compare `--keep-going` with a plain model on random files with typos, and run it on 50,000 typos
- move the store's folder, or change a link to it, during a run
- run the whole command on a simulated machine that's slow, is killed or loses power
- kill the built program at random moments, and run it on 300,000 inspections
- compare its `status` and `audit` with a model's for 80 cabins over ten years, each within a second

### Checked at run time

The program checks the checksum of every page, log frame and checkpoint that it reads, and each such
page's fingerprint. It checks that the log has no gap, and reaches its checkpoint and its watermark.
It also checks that each new record, or one replayed from after the checkpoint, fits the state of
its transaction and page.
