# Reviews

## 2027-01-06, at ed585ff

**No bug found.** But the documented rules allow the harms below, and most of them clear a cabin
that shouldn't run.

### Tried, on the built program
- About 9,000 random runs of `--keep-going`, with overlapping transactions, voids, typos, notes
  around a page in size, and caches from 1 page. About 4,200 were ended by a kill or a disk error at
  a system call. Recoveries got such faults too, and the last checkpoint was often cut short.
  `audit`, `status` and the reported line numbers always matched a separate model.
- Typos in `begin`, `record`, `commit` and `abort`, reused names, joined lines, odd bytes and line
  endings, the edges of DATE and DAYS, the option in wrong places, and full or closed output.
- A log cut short, files replaced during a run, links, and a store inside another. Piping `history`
  into `run` on one store works, or is refused after 5 s.
- 300,000 voids, a spoiled round of 500,000 records, 50,000 cabins and a 50 MB note: each under 1 s.
- Power cuts weren't tried.

### For the owner to decide
Each was seen, and the worst is first. `/` separates lines. 1 to 4 use `run --keep-going` on a new
store. Their typo is reported, but its effect on the cabin isn't.

1. **Mending a round as README.md says can clear a failed cabin.** Load `begin am / record am C-12
   2027-01-06 ann passed / record am C-13 2027-1-6 ann passed / commit am / begin pm / record pm
   C-12 2027-01-06 bo failed grip worn / commit pm`. Mend `am`, and run just that again.
   `status 2027-01-06` says `C-12 cleared 2 2027-01-06 ann passed`, since the morning's pass now
   comes last. The file without its typo gives `C-12 stopped`.
2. **After an aborted round, a `void` in the same file hits another inspection.** Load `begin a /
   record a C-12 2027-1-4 ann passed / commit a / begin b / record b C-12 2027-01-05 bo passed /
   record b C-12 2027-01-05 ann failed grip worn / commit b / begin fix / void fix C-12 2 2027-01-05
   bo meant C-21 / commit fix`. Ann's failure is voided for good, and C-12 is `cleared` that day.
   Without the typo, bo's pass is voided and it's `stopped`. README.md warns against such a NUMBER.
3. **A round can still commit without its failure.** Load `begin t / record t A 2027-01-06 ann
   passed / checkpoint record t A 2027-01-06 ann failed / commit t`, which has lost a line break.
   It replies `committed t`, and A is `cleared`. NOTES.md lets no mistaken `checkpoint` spoil a
   transaction, though its rule 2 wants each whole or not at all.
4. **A round that was to be thrown away can still commit.** Load `begin t / record t A 2027-01-06
   ann passed / abort t begin t / record t B 2027-01-06 ann passed / commit t`. A's pass commits,
   and clears it. It commits too with `abort T / begin T` in place of the third line. NOTES.md
   spoils `t` only at a second `begin` of that very name.
5. **A lost `watermark` and a damaged end of the log lose a commit silently.** Commit a pass and
   then a failure, kill the run, cut one byte off the log and remove `watermark`. `status` says
   `cleared`, with exit code 0. With `watermark` there, it reports damage. README.md names this
   limit, and says that a power cut can do the same as losing that file.
6. **A store from before fingerprints takes an older `pages` on trust.** Copy test/old-stores/ended,
   and put older-pages in place of its `pages`. `history` prints two of the four inspections, with
   exit code 0. README.md names this too.
7. **Two kinds of typed-up text go wrong with no mistake reported.** A file with bare CR line
   endings that begins with a comment is all one comment, so nothing is recorded, with exit code 0.
   And a failure for `C-12` followed by a no-break space goes to a second cabin that looks the same,
   while C-12 stays `cleared`.
