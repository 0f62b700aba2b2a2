// Crashes the engine at any change to the disk, and compares what's recovered with a plain list.
import bytes { Bytes }
import io
import random
import system { FakeDisk }
import ../frame
import ../helpers { path_of, store_folder }
import ../statement { parse_inspection }
import ../watermark { has_torn_slot }

with Fs, Disk, FileInfo, FileControl = FakeDisk.new()

const cabin_names: List<Name> = ["A", "B", "C"]

// An inspection is told from the others by its notes.
data Recorded { cabin: Name, notes: Text, transaction: Int }

data Voided { cabin: Name, void: Void, transaction: Int }

// How the store's inspections are numbered.
type Numbering =
  // The engine plays the release before numbers, which kept no order of commits.
  | not_kept
  // In commit order from this transaction on. Those before it are that release's.
  | kept_from(Int)

type Model {
  recorded: List<Recorded> = [],
  voided: List<Voided> = [],
  committed: Set<Int> = Set(),  // in the order of their commits
  in_doubt: Int? = none,        // a transaction whose commit was cut short
  transaction_count: Int = 0,
  numbering: Numbering = :kept_from(0),
  makes_voids: Bool = true,
  note_sizes: [Int; 4] = [0, 0, 1500, 5000],
  keeps_page_files: Bool = false,
  page_files: List<List<u8>> = [],  // what the page file has held
}

fn Model.copy_page_file(edit self) {
  if @keeps_page_files and Fs.files.get("store/pages") is some(contents) {
    @page_files.push_unique(contents)
  }
}

// Returns the notes and any void of each committed inspection, by number.
fn Model.audit(self, cabin: Name) -> List<(Text, Void?)> {
  commits = @committed.keys()
  var numbered = @recorded.filter(entry => entry.cabin == cabin and commits.has(entry.transaction))
  if @numbering is :kept_from(first) {
    numbered.sort_by_int(entry => {
      if entry.transaction < first {
        -1
      } else {
        commits.find(entry.transaction) else panic("it's there")
      }
    })
  }

  var audited: List<(Text, Void?)> = []
  for entry in numbered { audited.push((entry.notes, none)) }
  for made in @voided {
    if made.cabin == cabin and commits.has(made.transaction) {
      audited[made.void.number - 1].1 = made.void
    }
  }

  audited
}

fn Model.history(self, cabin: Name) -> List<Text> {
  audited = @audit(cabin)
  @recorded
    .filter(entry => entry.cabin == cabin and @committed.has(entry.transaction))
    .map(entry => entry.notes)
    .filter(notes => audited.any(((listed, void)) => listed == notes and void is none))
}

// A commit that was cut short may have happened or not. Whichever is seen first has to stand.
fn Model.check(edit self, edit engine: Engine) {
  var found = List<List<Text>>(), audits = List<List<(Text, Void?)>>()
  for cabin in cabin_names {
    found.push(engine.notes_of(cabin))

    var audited = List<(Text, Void?)>()
    engine.audit(cabin, entry => {
      audited.push((entry.inspected.notes, entry.void))
      expect entry.number == audited.size
    })

    audits.push(audited)
  }

  if @in_doubt.take() is some(doubted) and audits != cabin_names.map(cabin => @audit(cabin)) {
    _ = @committed.add(doubted)
  }

  expect found == cabin_names.map(cabin => @history(cabin))
  expect audits == cabin_names.map(cabin => @audit(cabin))
}

// Returns why this void can't be made while these transactions are open, if it can't.
fn Model.refusal(self, tried: Voided, active: [(Transaction, Int)]) -> voiding.Refusal? {
  (_, void) = @audit(tried.cabin).get(tried.void.number - 1) else return :no_inspection
  if void is not none { return :already_voided }
  for made in @voided {
    if made.cabin == tried.cabin and made.void.number == tried.void.number {
      for (transaction, modeled) in active {
        if modeled == made.transaction { return :being_voided(transaction) }
      }
    }
  }

  none
}

// Has one of the open transactions try a void, which the engine may have to refuse.
fn Model.try_void(
  edit self,
  edit engine: Engine,
  active: [(Transaction, Int)],
  edit rng: random.Rng,
) {
  (transaction, modeled) = active[rng.below(active.size)]
  cabin = cabin_names[rng.below(3)]
  why = passed_with("{@voided.size}{"y".repeat(@note_sizes[rng.below(4)])}")
  number = 1 + rng.below(@audit(cabin).size + 1)
  void = Void { number, date: why.date, inspector: "bo", reason: why.notes }
  tried = Voided { cabin, void, transaction: modeled }

  var refusal: voiding.Refusal? = none
  engine.void(transaction, cabin, void) catch voiding.Refusal(found) { refusal = found }
  expect refusal == @refusal(tried, active)
  if refusal is none { @voided.push(tried) }
}

// Opens the store, and takes random steps in up to three transactions and one checkpoint at once.
fn work(edit model: Model, seed: u64, step_count: Int) {
  var rng = random.new(seed), void_rng = random.new(~seed)
  folder = store_folder()
  var opened = open_store(folder, Settings { cache_pages: 1 + rng.below(5), segment_bytes: 6000 })
  edit engine = opened.engine
  model.check(edit engine)

  var active = List<(Transaction, Int)>(), started: Checkpoint? = none
  for _ in 0..step_count {
    if active.size < 3 {
      // The release before numbers logged a plain `begin` where this one logs `first_begin`.
      begun = if model.numbering is :not_kept { engine.append(:begin) } else { engine.begin() }
      active.push((begun, model.transaction_count))
      model.transaction_count += 1
    }

    if model.makes_voids and void_rng.below(3) == 0 {
      model.try_void(edit engine, active, edit void_rng)
    }

    chosen = rng.below(active.size)
    (transaction, modeled) = active[chosen]
    match rng.below(16) {
      0..=7 => {
        cabin = cabin_names[rng.below(3)]
        notes = "{model.recorded.size}{"x".repeat(model.note_sizes[rng.below(4)])}"
        model.recorded.push(Recorded { cabin, notes, transaction: modeled })
        engine.record(transaction, cabin, passed_with(notes))
      }
      8..=10 => {
        _ = active.remove(chosen)
        model.in_doubt = modeled
        engine.commit(transaction)
        model.in_doubt = none
        _ = model.committed.add(modeled)
      }
      11 => {
        _ = active.remove(chosen)
        engine.abort(transaction)
      }
      12 | 13 => started = engine.start_checkpoint()
      14 => if started.take() is some(waiting) { opened.writer.complete(waiting) }
      else => model.check(edit engine)
    }

    model.copy_page_file()
  }

  if rng.below(2) == 0 { opened.finish() }
}

type Fault =
  | power_cut(seed: u8)  // Writes that weren't synced are lost, kept or torn.
  | disk_error           // A write or a sync fails. The process ends, and the machine stays up.

// Draws a fault, which is a power cut one time in this many.
fn random_fault(edit rng: random.Rng, power_cut_one_in: Int) -> Fault {
  if rng.below(power_cut_one_in) == 0 { :power_cut(u8(rng.below(256))) } else { :disk_error }
}

fn random_seed(edit rng: random.Rng) -> u64 { u64(rng.below(1 << 32)) }

// Works until the fault comes, after that many changes to the disk. Returns true if it came.
fn work_until(edit model: Model, seed: u64, steps: Int, fault: Fault, changes: Int) -> Bool {
  Disk.garbles_torn_writes = true
  match fault {
    :power_cut(_) => Disk.power_loss_after = changes
    :disk_error => Disk.failing_changes = [changes]
  }

  var has_failed = false
  work(edit model, seed, steps) catch io.Error(_) { has_failed = true }
  Disk.failing_changes = []
  match fault {
    :power_cut(losses) => Disk.restart(losses)
    :disk_error => Disk.kill_process()
  }

  has_failed
}

// Checks the store, writes some more, and checks that all of it outlasts a power cut.
fn check_survivor(edit model: Model) {
  work(edit model, 1, 25)
  Disk.restart(0)
  work(edit model, 0, 0)
}

test "a fault at each change to the disk loses nothing and exposes nothing" {
  set_time_limit(120s)
  var model = Model {}
  changes = each(0..=150)
  has_failed =
    work_until(edit model, 3, 60, each(Fault.power_cut(0), :power_cut(5), :disk_error), changes)
  if changes == 150 {
    expect not has_failed  // So no change was left out.
    expect model.voided.any(made => model.committed.has(made.transaction))
  }

  check_survivor(edit model)
}

test "a second fault at each change that a recovery makes loses nothing and exposes nothing" {
  set_time_limit(120s)
  var model = Model {}
  expect work_until(edit model, 3, 60, :power_cut(5), 70)
  changes = each(0..=50)
  has_failed =
    work_until(edit model, 0, 0, each(Fault.power_cut(0), :power_cut(7), :disk_error), changes)
  if changes == 50 { expect not has_failed }
  check_survivor(edit model)
}

test "a long series of runs that each end in a fault loses nothing and exposes nothing" (
  seed: u64,
) {
  set_time_limit(120s)
  var model = Model {}, rng = random.new(seed)
  for _ in 0..8 {
    fault = random_fault(edit rng, power_cut_one_in: 2)
    changes = rng.below([20, 120][rng.below(2)])
    _ = work_until(edit model, random_seed(edit rng), 40, fault, changes)
  }

  check_survivor(edit model)
}

type Damage = first_byte | middle_byte | last_byte | cut_in_half | emptied | removed

fn damage(path: Path, kind: Damage) {
  var contents = io.read(path)
  if contents.is_empty() and kind is not :removed { return }
  match kind {
    :first_byte => contents[0] ^= 1
    :middle_byte => contents[contents.size / 2] ^= 1
    :last_byte => contents[contents.size - 1] ^= 1
    :cut_in_half => contents.truncate(contents.size / 2)
    :emptied => contents.clear()
    :removed => return io.remove(path)
  }

  io.save(path, contents)
}

// Checks the store twice, since a run that reports damage mustn't hide it from the next.
fn check_damaged_survivor(edit model: Model) {
  for _ in 0..2 {
    check_survivor(edit model) catch Damaged(_) {}
  }
}

test "damage to any file is reported or repaired, after a crash too" {
  set_time_limit(120s)
  var model = Model {}
  work(edit model, 3, 60)
  folder = store_folder()
  var opened = open(folder, Settings {})
  if each(false, true) {
    opened.finish()
  } else {
    // After a power cut, damage to the log's last write may look like the cut. So make that a write
    // that nothing needs.
    _ = opened.engine.begin()
    opened.engine.log.flush()
  }

  Disk.restart(0)
  names = io.list_names("store")
  damage("store/{names[each(0..names.size)]}", each(Damage.all))
  check_damaged_survivor(edit model)
}

// Each run stops at some change to the disk, or when its steps are done. A third only recovers.
fn work_and_kill(seed: u64, start: Model = Model {}) -> Model {
  var model = start, rng = random.new(seed)
  for steps in [30, 30, 0][..1 + rng.below(3)] {
    _ = work_until(edit model, random_seed(edit rng), steps, :disk_error, 10 + rng.below(120))
  }

  model
}

fn check_damaged_last_log(edit model: Model, kind: Damage) {
  last = Series.log_segment.numbers(store_folder()).last() else return
  damage(path_of(:log_segment, last), kind)
  check_damaged_survivor(edit model)
}

test "after a kill, damage to the log's very last write is reported or repaired" (
  seed: u64,
  kind: Damage,
) {
  set_time_limit(120s)
  var model = work_and_kill(seed)
  check_damaged_last_log(edit model, kind)
}

test "a lost log file gives no wrong history, even if the last run tore the watermark" {
  // Few seeds put the last fault on a write of the watermark, and 54 is one that a long search
  // found. Voids would add changes to the disk, and so move the fault off that write.
  var model = work_and_kill(54, Model { makes_voids: false })
  expect has_torn_slot(io.read("store/watermark"))
  check_damaged_last_log(edit model, :removed)
}

test "a restart can always do without the latest checkpoint" (seed: u64) {
  set_time_limit(120s)
  var model = Model {}, rng = random.new(seed)
  for _ in 0..5 {
    fault = random_fault(edit rng, power_cut_one_in: 1)
    _ = work_until(edit model, random_seed(edit rng), 40, fault, 10 + rng.below(120))
    if Series.checkpoint.numbers(store_folder()).last() is some(latest) and latest > 0 {
      damage(path_of(:checkpoint, latest), :cut_in_half)
    }
  }

  check_survivor(edit model)
}

// Does a few runs, each of which ends cleanly, or in a kill, a disk error or a power cut.
fn work_and_copy_page_files(seed: u64, start: Model = Model {}) -> Model {
  var model = Model { ..start, keeps_page_files: true }, rng = random.new(seed)
  work(edit model, 0, 0)

  // With short notes the file seldom grows, so its size doesn't give an older copy away.
  if each(true, false) { model.note_sizes = [0, 0, 0, 500] }
  for _ in 0..3 {
    fault = random_fault(edit rng, power_cut_one_in: 3)
    _ = work_until(edit model, random_seed(edit rng), rng.below(25), fault, rng.below(120))
    model.copy_page_file()
  }

  model
}

// Calls `check` on the store as it is now, but with each of the page files that it has had.
fn with_each_page_file<E>(model: Model, check: fn(edit Model) fails E) {
  var saved = Map<Text, List<u8>>()
  for name in io.list_names("store") { saved[name] = io.read("store/{name}") }
  for older in model.page_files {
    saved["pages"] = older
    io.remove_tree("store")
    io.make_folders("store")
    for name, contents in saved { io.save("store/{name}", contents) }
    var branch = Model { ..model, keeps_page_files: false, page_files: [] }
    check(edit branch)
  }
}

// Takes checkpoints, and changes each cabin's newest page, but leaves the history as it is.
fn write_without_reading() {
  folder = store_folder()
  var opened = open(folder, Settings { cache_pages: 1, segment_bytes: 1 })
  for cabin in cabin_names {
    for _ in 0..2 { opened.writer.complete(opened.engine.start_checkpoint()) }
    opened.engine.record(opened.engine.begin(), cabin, parse_inspection("2027-01-06 bo passed"))
  }
}

fn check_right_or_reported(edit model: Model) {
  for _ in 0..2 {
    check_survivor(edit model) catch Damaged(found) { expect found.what.contains("page file") }
    write_without_reading() catch Damaged(found) { expect found.what.contains("page file") }
  }
}

test "with any older page file a history is right or reports it, whatever runs next" (seed: u64) {
  set_time_limit(120s)
  with_each_page_file(work_and_copy_page_files(seed), check_right_or_reported)
}

// Returns true if this page file has a whole inspection that never committed.
fn Model.has_uncommitted_in(self, page_file: [u8]) -> Bool {
  lost = @recorded.filter(
    entry => not @committed.has(entry.transaction) and entry.transaction != @in_doubt
  )
  lost.any(entry => page_file.contains(bytes.encode(passed_with(entry.notes))))
}

test "an older page file doesn't show the uncommitted inspections that it holds" {
  // Seed 7 leaves such a file, and showed those inspections before there were fingerprints. Voids
  // would add changes to the disk, and so move its faults and what each page file holds.
  model = work_and_copy_page_files(7, Model { makes_voids: false })
  expect model.page_files.any(page_file => model.has_uncommitted_in(page_file))
  with_each_page_file(model, check_right_or_reported)
}

fn check_histories(edit model: Model, only_reads: Bool) {
  folder = store_folder()
  var opened = open(folder, Settings { cache_pages: 2, only_reads })
  model.check(edit opened.engine)
}

fn check_refused_at_once(worked: Model) {
  right = io.read("store/pages")
  with_each_page_file(worked, (edit model) => {
    older = io.read("store/pages")
    check_histories(edit model, only_reads: true) catch Damaged(found) {
      expect found.what.contains("page file")
      expect open(store_folder(), Settings { cache_pages: 1 }) fails Damaged { .. }

      // Nothing was written to it, which could make it pass for a newer file another time.
      expect older.starts_with(io.read("store/pages"))
      io.save("store/pages", right)
    }

    check_histories(edit model, only_reads: false)
  })
}

test "a page file that's behind isn't opened to write, so the right one still fits" (seed: u64) {
  set_time_limit(120s)
  check_refused_at_once(work_and_copy_page_files(seed))
}

fn recover_and_finish() {
  folder = store_folder()
  var opened = open(folder, Settings {})
  opened.finish()
}

test "an older page file that a power cut tore isn't opened to write, so the right one still fits" {
  set_time_limit(120s)
  var model = Model { note_sizes: [500; 4] }
  work(edit model, 3, 20)
  recover_and_finish()

  // The run is short, so a page that it tears is often the only one that's behind.
  (seed, changes) = (u64(each(0..8)), each(0..=30))
  has_failed = work_until(edit model, seed, 4, :power_cut(u8(each(1..=4))), changes)
  if changes == 30 { expect not has_failed }
  model.page_files = [io.read("store/pages")]
  recover_and_finish()
  check_refused_at_once(model)
}

// A checkpoint as the release before fingerprints saved it.
data OldTables {
  position: Position,
  page_count: Size,
  newest_pages: Map<Name, PageNumber>,
  open: Map<Transaction, Set<PageNumber>>,
  dirty: Map<PageNumber, Position>,
}

OldTables is Bytes

fn turn_into_old_store() {
  folder = store_folder()
  for number in Series.checkpoint.numbers(folder) {
    saved = checkpoint.last_complete(folder, [number])?.tables else continue
    stripped = OldTables {
      position: saved.position,
      page_count: saved.page_count,
      newest_pages: saved.newest_pages,
      open: saved.open,
      dirty: saved.dirty,
    }

    io.save(path_of(:checkpoint, number), frame.encode(number, 0, bytes.encode(stripped)))
  }
}

test "any old store outlasts faults, and once it's changed no older page file misleads" (
  seed: u64,
) {
  set_time_limit(120s)

  // The release before fingerprints had no numbers or voids either.
  old_release = Model { numbering: :not_kept, makes_voids: false }
  var model = work_and_copy_page_files(seed, old_release), rng = random.new(seed)
  turn_into_old_store()
  model.numbering = :kept_from(model.transaction_count)
  old_count = model.recorded.size
  while not model.recorded[old_count..].any(entry => model.committed.has(entry.transaction)) {
    fault = random_fault(edit rng, power_cut_one_in: 2)
    _ = work_until(edit model, random_seed(edit rng), 8, fault, rng.below(60))
  }

  with_each_page_file(model, check_right_or_reported)
}
