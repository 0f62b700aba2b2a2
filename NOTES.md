# Notes

## Open questions about the spec
- **What is in an inspection?** SPEC.md doesn't say. Here it has a date, an inspector, an outcome
  (passed or failed) and notes, and belongs to one cabin.
- **Can an inspection be changed or removed?** SPEC.md only speaks of recording and reading, so a
  committed inspection is permanent. A correction is a new inspection.
- **Does "killing the process" include a power cut?** It's taken to, as that's the safer reading.

## Rules that must always hold
1. Once I'm told that a transaction is committed, its inspections are never lost, changed or
   doubled, whenever the process is killed, even during a checkpoint or a recovery.
2. I never see an inspection that wasn't committed, before a crash or after one. A transaction
   shows whole or not at all.
3. A checkpoint doesn't make me stop writing, or finish my open transactions.
4. A restart replays from the earliest log position that's still needed, even if that's before the
   checkpoint began, and that part of the log is never discarded.
5. A half-written checkpoint is ignored in favor of the last complete one.
6. If the files are damaged, I'm told so, and not shown a wrong history.
