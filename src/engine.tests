// Tests the engine on a fake disk. The tests of its parts, such as recovery.tests, share the
// helpers that are here.
import io
import system { FakeDisk }
import ./helpers { path_of, store_folder }
import ./statement { parse_inspection }

with Fs, Disk, FileInfo, FileControl = FakeDisk.new()

const small = Settings { cache_pages: 2, segment_bytes: 2000 }

fn open_store(folder: io.Folder, settings: Settings = small) -> Opened {
  create_if_missing(folder)
  open(folder, settings)
}

// Ends a run cleanly, after which the log no longer rebuilds any page.
fn Opened.finish(edit self) {
  if @engine.start_final_checkpoint() is some(last) { @writer.complete(last) }
}

fn passed_with(notes: Str) -> Inspection { parse_inspection("2027-01-06 ann passed {notes}") }

fn Engine.commit_one(edit self, cabin: Name, notes: Str) {
  transaction = @begin()
  @record(transaction, cabin, passed_with(notes))
  @commit(transaction)
}

fn Engine.notes_of(edit self, cabin: Name) -> List<Text> {
  var notes = List<Text>()
  @history(cabin, inspected => notes.push(inspected.notes))
  notes
}

fn Engine.audit_of(edit self, cabin: Name) -> List<Entry> {
  var entries = List<Entry>()
  @audit(cabin, entry => entries.push(entry))
  entries
}

fn void_of(number: Number, reason: inspection.Notes = "wrong cabin") -> Void {
  Void { number, date: passed_with("").date, inspector: "bo", reason }
}

test "an inspection shows once it's committed, in the order it was recorded" {
  folder = store_folder()
  var engine = open_store(folder).engine
  slow = engine.begin()
  engine.record(slow, "A", passed_with("first"))
  engine.commit_one("A", "second")
  expect engine.notes_of("A") == ["second"]
  engine.commit(slow)
  expect engine.notes_of("A") == ["first", "second"]
  expect engine.notes_of("B") == []
}

test "an inspection may end anywhere in a page, or span several" {
  folder = store_folder()
  var engine = open_store(folder).engine
  long = "x".repeat(each(4030..4080) + each(0, 8142))
  engine.commit_one("A", long)
  engine.commit_one("A", "next")
  expect engine.notes_of("A") == [long, "next"]
}

test "an abort removes pieces that have reached the page file" {
  folder = store_folder()
  var engine = open_store(folder).engine
  doomed = engine.begin()
  engine.record(doomed, "A", passed_with("x".repeat(20_000)))
  engine.commit_one("A", "kept")
  expect io.read("store/pages").contains("xxx")
  engine.abort(doomed)
  expect engine.notes_of("A") == ["kept"]
}

test "a restart redoes what was committed, and undoes the rest" {
  folder = store_folder()
  var engine = open_store(folder).engine
  unfinished = engine.begin()
  engine.record(unfinished, "A", passed_with("x".repeat(20_000)))
  engine.commit_one("A", "kept")
  Disk.restart(each(0..4))

  reopened = store_folder()
  var restarted = open_store(reopened)
  expect restarted.recovery.undone_transactions == 1
  expect restarted.engine.notes_of("A") == ["kept"]
}

test "a restart replays from before the checkpoint, where a page first became dirty" {
  folder = store_folder()
  var opened = open_store(folder)
  opened.engine.commit_one("A", "before")
  started = opened.engine.start_checkpoint()
  opened.engine.commit_one("A", "during")
  opened.writer.complete(started)
  opened.engine.commit_one("A", "after")
  expect not io.read("store/pages").contains("before")
  Disk.restart(0)

  reopened = store_folder()
  var restarted = open_store(reopened)
  used = restarted.recovery.checkpoint
  expect used.number == 1 and used.tables.position == 4 and used.tables.replay_start() == 1
  expect restarted.engine.notes_of("A") == ["before", "during", "after"]
}

test "a transaction that's open across checkpoints can still commit or be undone" {
  folder = store_folder()
  var opened = open_store(folder)
  (kept, lost) = (opened.engine.begin(), opened.engine.begin())
  opened.engine.record(lost, "A", passed_with("lost"))
  opened.engine.record(kept, "A", passed_with("kept"))
  for _ in 0..2 { opened.writer.complete(opened.engine.start_checkpoint()) }
  expect io.read("store/pages").contains("lost")
  opened.engine.commit(kept)
  Disk.restart(0)

  reopened = store_folder()
  var restarted = open_store(reopened)
  used = restarted.recovery.checkpoint.tables
  expect used.open.size == 2 and used.replay_start() == used.position
  expect restarted.engine.notes_of("A") == ["kept"]
}

test "a half-written checkpoint is ignored in favor of the last complete one" {
  folder = store_folder()
  var opened = open_store(folder)
  for notes in ["one", "two"] {
    opened.engine.commit_one("A", notes)
    opened.writer.complete(opened.engine.start_checkpoint())
  }

  Disk.restart(0)
  path = path_of(:checkpoint, 2)
  whole = io.read(path)
  io.save(path, whole[..each(0..whole.size)])

  reopened = store_folder()
  var restarted = open_store(reopened)
  expect restarted.recovery.checkpoint.number == 1 and restarted.recovery.ignored_checkpoints == [2]
  expect restarted.engine.notes_of("A") == ["one", "two"]
  expect restarted.engine.start_checkpoint().number == 3
}

test "what a power cut leaves of a checkpoint's save is cleared away" {
  folder = store_folder()
  var opened = open_store(folder)
  opened.engine.commit_one("A", "one")
  started = opened.engine.start_checkpoint()
  Disk.power_loss_after = each(0..8)
  opened.writer.complete(started) catch io.Error(_) {}
  Disk.restart(each(0..4))

  reopened = store_folder()
  var restarted = open_store(reopened)
  expect restarted.engine.notes_of("A") == ["one"]
  expect io.list_names("store").all(name => not name.starts_with("."))
}

test "what another program is saving in the folder is left alone" {
  folder = store_folder()
  io.make_folders("store/.partial-tree-of-site")
  io.save("store/.partial-tree-of-site/index", "")
  _ = open_store(folder)
  expect io.exists("store/.partial-tree-of-site/index")
}

test "a torn page is rebuilt from the log" {
  folder = store_folder()
  var opened = open_store(folder)
  opened.engine.commit_one("A", "one")
  for _ in 0..2 { opened.writer.complete(opened.engine.start_checkpoint()) }
  opened.engine.commit_one("A", "two")
  Disk.restart(0)
  io.save("store/pages", List.filled(4096, u8(9)))

  reopened = store_folder()
  var restarted = open_store(reopened)
  expect restarted.engine.notes_of("A") == ["one", "two"]
}

test "an older page file is noticed even if it's put back during a run" {
  folder = store_folder()
  var engine = open_store(folder, Settings { cache_pages: 1 }).engine
  for cabin in ["A", "B"] { engine.commit_one(cabin, "one") }
  older = io.read("store/pages")
  for cabin in ["A", "B"] { engine.commit_one(cabin, "two") }
  io.open_to_write("store/pages").write_at(0, older)
  expect engine.notes_of("A") fails Damaged { .. }
}

test "an older page file is refused even if the page that was written last is as it was" {
  folder = store_folder()
  var opened = open_store(folder)
  for cabin in ["A", "B"] { opened.engine.commit_one(cabin, "one") }
  opened.finish()
  older = io.read("store/pages")
  opened.engine.commit_one("A", "two")
  opened.finish()
  aborted = opened.engine.begin()
  opened.engine.record(aborted, "B", passed_with("lost"))
  opened.engine.abort(aborted)
  opened.finish()

  io.save("store/pages", older)
  expect open_store(folder) fails Damaged { .. }
  var reader = open_store(folder, Settings { only_reads: true }).engine
  expect reader.notes_of("B") == ["one"]
  expect reader.notes_of("A") fails Damaged { .. }
}

test "an older page file that a recovery has refused is still refused later" {
  folder = store_folder()
  var opened = open_store(folder, Settings {})
  for cabin in ["A", "B", "C"] { opened.engine.commit_one(cabin, "one") }
  opened.finish()
  older = io.read("store/pages")
  opened.engine.commit_one("A", "two")
  opened.finish()

  // A recovery with one page in memory writes B's, and leaves C's as it was.
  (unfinished, last) = (opened.engine.begin(), opened.engine.begin())
  opened.engine.record(last, "B", passed_with("two"))
  opened.engine.record(unfinished, "C", passed_with("lost"))
  opened.engine.commit(last)
  right = io.read("store/pages")
  io.save("store/pages", older)
  expect open_store(folder, Settings { cache_pages: 1 }) fails Damaged { .. }
  refused = io.read("store/pages")

  io.save("store/pages", right)
  var recovered = open_store(folder)
  recovered.finish()
  io.save("store/pages", refused)
  expect open_store(folder) fails Damaged { .. }
}

test "a page that can't be read doesn't stop work on other cabins, once a later run has written" {
  folder = store_folder()
  var opened = open_store(folder)
  for cabin in ["A", "B"] {
    opened.engine.commit_one(cabin, "one")
    opened.finish()
  }

  io.open_to_write("store/pages").write_at(100, "damage")

  var engine = open_store(folder).engine
  engine.commit_one("B", "two")
  expect engine.notes_of("B") == ["one", "two"]
  expect engine.notes_of("A") fails Damaged { what: "page 0 can't be read from the page file" }
}

test "a store can only be read if one of the pages that were written last is damaged" {
  folder = store_folder()
  var opened = open_store(folder)
  for cabin in ["A", "B"] { opened.engine.commit_one(cabin, "one") }
  opened.finish()
  io.open_to_write("store/pages").write_at(100, "damage")

  expect open_store(folder) fails Damaged { what: "page 0 can't be read from the page file" }
  var reader = open_store(folder, Settings { only_reads: true }).engine
  expect reader.notes_of("B") == ["one"]
}

test "a folder that has lost its checkpoints isn't taken for a new store" {
  folder = store_folder()
  var engine = open_store(folder).engine
  engine.commit_one("A", "one")
  io.remove(path_of(:checkpoint, 0))
  expect open_store(folder) fails Damaged { .. }
}

test "a folder that has only its log left isn't taken for a new store" {
  folder = store_folder()
  var engine = open_store(folder).engine
  engine.commit_one("A", "one")
  io.remove(path_of(:checkpoint, 0))
  io.remove("store/pages")
  io.remove("store/watermark")
  expect open_store(folder) fails Damaged { what: "there's no complete checkpoint" }
}

test "a log that ends before its checkpoint began is damage" {
  folder = store_folder()
  var opened = open_store(folder, Settings { segment_bytes: 1 })
  for notes in ["one", "two"] { opened.engine.commit_one("A", notes) }
  opened.writer.complete(opened.engine.start_checkpoint())
  io.remove(path_of(:log_segment, 4))
  io.remove("store/watermark")
  expect open_store(folder) fails Damaged { what: "the log has no record at position 4" }
}

test "a record that the engine couldn't have logged is damage" {
  folder = store_folder()
  var engine = open_store(folder).engine
  _ = engine.log.append(:commit(7))
  engine.log.flush()
  expect open_store(folder) fails Damaged {
    what: "log record 0 doesn't follow from those before it",
  }
}

test "pieces that don't make a whole inspection are damage" {
  folder = store_folder()
  var engine = open_store(folder).engine
  engine.commit_one("A", "one")
  transaction = engine.begin()
  engine.change_page(0, :add(Piece { transaction, is_last: each(false, true), bytes: [1] }))
  engine.commit(transaction)
  expect engine.notes_of("A") fails Damaged { what: "the history of A can't be read" }
}

test "old files are discarded, even while a page is always in use and a transaction stays open" {
  folder = store_folder()
  var opened = open_store(folder, Settings { segment_bytes: 1 })
  opened.engine.record(opened.engine.begin(), "A", passed_with("lost"))
  for _ in 0..20 {
    opened.engine.commit_one("A", "kept")
    opened.writer.complete(opened.engine.start_checkpoint())
    expect Series.log_segment.numbers(folder).size <= 3
  }

  expect Series.checkpoint.numbers(folder) == [19, 20]
  Disk.restart(0)
  if each(false, true) { io.save(path_of(:checkpoint, 20), "damaged") }

  reopened = store_folder()
  var restarted = open_store(reopened)
  expect restarted.engine.notes_of("A") == List.filled(20, "kept")
}

test "an engine keeps to its own store, even if another takes the folder's name" {
  (other, mine) = (io.Folder.open_or_create("other"), store_folder())
  var other_engine = open_store(other).engine, opened = open_store(mine)
  other_engine.commit_one("A", "other")

  io.rename("store", "moved")
  io.rename("other", "store")
  opened.engine.commit_one("A", "mine")
  for _ in 0..each(0, 3) { opened.writer.complete(opened.engine.start_checkpoint()) }
  Disk.restart(0)

  for (name, notes) in [("moved", "mine"), ("store", "other")] {
    folder = io.Folder.open_to_edit("./{name}")
    var engine = open(folder, small).engine
    expect engine.notes_of("A") == [notes]
  }
}

test "inspections are numbered as they commit, and an abort leaves no gap" {
  folder = store_folder()
  var engine = open_store(folder).engine
  (slow, doomed) = (engine.begin(), engine.begin())
  engine.record(slow, "A", passed_with("2"))
  engine.record(doomed, "A", passed_with("lost"))
  engine.commit_one("A", "1")
  engine.record(slow, "A", passed_with("3"))
  expect engine.audit_of("A") == [Entry { number: 1, inspected: passed_with("1") }]
  engine.abort(doomed)
  engine.commit(slow)
  engine.commit_one("A", "4")
  expect engine.audit_of("A")
    == [1, 2, 3, 4].map(number => Entry { number, inspected: passed_with("{number}") })
}

test "a void takes effect when it commits, and erases nothing" {
  folder = store_folder()
  var engine = open_store(folder).engine
  for notes in ["wrong", "kept"] { engine.commit_one("A", notes) }
  (fix, void) = (engine.begin(), void_of(1, "x".repeat(each(1, 9000))))
  engine.void(fix, "A", void)
  engine.record(fix, "A", passed_with("right"))
  expect engine.notes_of("A") == ["wrong", "kept"]
  engine.commit(fix)
  expect engine.notes_of("A") == ["kept", "right"]
  expect engine.audit_of("A") == [
    Entry { number: 1, inspected: passed_with("wrong"), void },
    Entry { number: 2, inspected: passed_with("kept") },
    Entry { number: 3, inspected: passed_with("right") },
  ]
}

test "an inspection can be voided once it's committed, by one transaction at a time" {
  folder = store_folder()
  var engine = open_store(folder).engine
  (recorder, first, second) = (engine.begin(), engine.begin(), engine.begin())
  engine.record(recorder, "A", passed_with("wrong"))
  expect engine.void(first, "A", void_of(1)) fails voiding.Refusal.no_inspection
  engine.commit(recorder)
  expect engine.void(first, "A", void_of(each(0, 2))) fails voiding.Refusal.no_inspection

  engine.void(first, "A", void_of(1))
  expect engine.void(each(first, second), "A", void_of(1)) fails voiding.Refusal.being_voided(1)
  engine.abort(first)
  engine.void(second, "A", void_of(1))
  engine.commit(second)
  expect engine.void(engine.begin(), "A", void_of(1)) fails voiding.Refusal.already_voided
}

test "a commit takes one sync, even if it has voids and has been overtaken" {
  folder = store_folder()
  var engine = open_store(folder, Settings { cache_pages: 1 }).engine
  slow = engine.begin()
  for cabin in ["A", "B", "C"] {
    engine.record(slow, cabin, passed_with("right"))
    engine.commit_one(cabin, "wrong")
    engine.void(slow, cabin, void_of(1))
  }

  Disk.syncs_before_failure = 1
  engine.commit(slow)
  expect Disk.syncs_before_failure == 0
}
