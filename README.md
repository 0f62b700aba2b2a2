# cabins

A crash-safe storage engine for the inspection history of cable car cabins, and a command that
drives it. Checkpoints are taken while writes carry on. Kill the process at any moment, and the next
run has every committed inspection and no other.

Build it with `stet build`, which writes tmp/main. The examples call that program `cabins`.

## Using it

    cabins depot run <<END
    begin morning
    begin trainee
    record morning C-12 2027-01-06 ann failed door seal torn
    record trainee C-12 2027-01-06 bo passed
    checkpoint
    record morning C-13 2027-01-06 ann passed
    commit morning
    abort trainee
    END
    cabins depot history C-12

prints

    checkpoint 1 began at position 5: 2 open transactions, 1 dirty page
    committed morning
    aborted trainee
    C-12 2027-01-06 ann failed door seal torn

| Command | What it does |
|-|-|
| `cabins DIR run` | Runs statements from standard input as they arrive. Creates the store if it's new. |
| `cabins DIR history [CABIN]` | Prints the committed inspections of one cabin, or of all. |
| `cabins DIR recover` | Recovers the store, as every command does, and says what that took. |

`--cache-pages N` sets how many 4 KB pages stay in memory (1,024). `run --checkpoint-every N` sets
after how many log records a checkpoint starts by itself (20,000).

| Statement | What it does |
|-|-|
| `begin NAME` | Opens a transaction. Several can be open at once. |
| `record NAME CABIN DATE INSPECTOR OUTCOME [NOTES]` | Adds an inspection to it. OUTCOME is `passed` or `failed`. |
| `commit NAME` | Prints `committed NAME` once its inspections are on the disk. |
| `abort NAME` | Undoes it. |
| `history [CABIN]` | Prints committed inspections, and then their count. |
| `checkpoint` | Starts a checkpoint, and goes on without waiting for it. |
| `wait` | Waits until the last checkpoint that was started is complete. |

The exit code is 1 for a mistake in the input, 2 for a wrong command line, 3 if the store is missing
or in use or the disk fails, 4 if the store is damaged, and 101 if output couldn't be written.
NOTES.md has the smaller rules.

## How it works

- **Pages** (`pages`). Each cabin has a chain of 4 KB pages. A cached page may be written before its
  transactions commit, but never before its log records are on the disk.
- **The log** (`log-N`). Every change goes here first, and a commit syncs only the log. The record
  that makes a page dirty holds the whole page, so a torn page can be rebuilt.
- **Checkpoints** (`checkpoint-N`). Between two statements, the engine flushes the log, and notes the
  open transactions and the dirty pages, with the position where each page first became dirty. It
  writes out only the pages that were dirty at the last checkpoint too. While statements carry on, a
  second task syncs the page file, saves the checkpoint, and discards the log that neither it nor
  the one before it needs.
- **Restart.** The engine takes the last complete checkpoint, and replays from the earliest position
  of its dirty pages, which is usually before the checkpoint began. Then it undoes the transactions
  that are still open. A checkpoint lists each one's pages, so undo needs no older log.

To read the code, start at src/engine.stet, src/tables.stet and src/recovery.stet.

## What's proved, and what's tested

Proved:
- `committed` is printed only after a commit has returned, and a commit returns only after its
  record was added to the log and the log was flushed. A flush counts records as durable only after a
  write and a sync.
- A changed page is written only once the log is durable past the position that the cache holds as
  its last change. That the cache holds the right position is only tested.
- As records are logged, a changed page is listed as dirty and keeps its first position. A page that
  a transaction added to stays on its list until it's undone there or the transaction commits.
- Undoing a transaction in a page removes all that it added there, and nothing else. The function
  that picks a page's contents for a history picks just what doesn't belong to an open transaction.
- A restart asks for the log from no later than its checkpoint, or than any of its dirty pages.
- A checkpoint is saved only after a sync, and nothing is discarded until it's saved. The position
  before which the log is discarded is never past one that the checkpoint needs. Turning that
  position into files to remove is only partly proved.

That these parts add up to **no committed inspection lost and no uncommitted one shown** is tested,
and not proved. So are the file formats, the choice of the last complete checkpoint, the reports of
damage, and that writes carry on during a checkpoint. The tests:
- compare the engine with a plain list, after a power cut or a disk error at each change to the
  disk, including those that a recovery makes, and after long random series of such faults
- run the whole command on a simulated machine that's killed or loses power
- kill the built program at random moments, and run it on 300,000 inspections

Checked at run time: the checksum of every page, log frame and checkpoint that's read, and that each
record fits the state of its transaction and page.
