import system { FakeDisk }

with Fs, Disk, FileInfo, FileControl = FakeDisk.new()

const small = Settings { cache_pages: 2, segment_bytes: 2000 }

fn open_store(settings: Settings = small) -> (Engine, Recovery) {
  io.make_folders("store")
  open("store", settings)
}

fn noting(notes: Str) -> Inspection { inspection.parse("2027-01-06 ann passed {notes}") }

fn Engine.commit_one(edit self, cabin: Name, notes: Str) {
  transaction = @begin()
  @record(transaction, cabin, noting(notes))
  @commit(transaction)
}

fn Engine.notes_of(edit self, cabin: Name) -> List<Text> {
  var notes = List<Text>()
  @history(cabin, inspected => notes.push(inspected.notes))
  notes
}

test "an inspection shows once it's committed, in the order it was recorded" {
  var engine = open_store().0
  slow = engine.begin()
  engine.record(slow, "A", noting("first"))
  engine.commit_one("A", "second")
  expect engine.notes_of("A") == ["second"]
  engine.commit(slow)
  expect engine.notes_of("A") == ["first", "second"]
  expect engine.notes_of("B") == []
}

test "an inspection may end anywhere in a page, or span several" {
  var engine = open_store().0
  long = "x".repeat(each(4030..4080) + each(0, 8142))
  engine.commit_one("A", long)
  engine.commit_one("A", "next")
  expect engine.notes_of("A") == [long, "next"]
}

test "an abort removes pieces that have reached the page file" {
  var engine = open_store().0
  doomed = engine.begin()
  engine.record(doomed, "A", noting("x".repeat(20_000)))
  engine.commit_one("A", "kept")
  expect io.read("store/pages").contains("xxx")
  engine.abort(doomed)
  expect engine.notes_of("A") == ["kept"]
}

test "a restart redoes what was committed, and undoes the rest" {
  var engine = open_store().0
  unfinished = engine.begin()
  engine.record(unfinished, "A", noting("x".repeat(20_000)))
  engine.commit_one("A", "kept")
  Disk.restart(each(0..4))

  var (restarted, recovery) = open_store()
  expect recovery.undone_transactions == 1
  expect restarted.notes_of("A") == ["kept"]
}
