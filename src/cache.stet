// The page file, and the pages of it that are in memory.
//
// A page is written when its place is needed, even if it has uncommitted pieces, and a commit
// writes none. Nothing here syncs the file: that's a checkpoint's job.
import io
import ./files { Damaged }
import ./fingerprint { Fingerprint, Fingerprints }
import ./page { Page, PageNumber, Piece, page_size }
import ./record { Change, Position }
import ./wal { Wal }

// A number of pages.
pub type Capacity = Int where it >= 1

pub const default_capacity = 1024

// What a new page's place holds until the page is first written.
const blank_page: [u8; page_size] = [0; page_size]

pub type Cache {
  file: io.File,
  file_pages: Size,
  capacity: Capacity,
  slots: Map<PageNumber, Slot> = Map(),
  eviction_order: Deque<PageNumber> = Deque(),

  // Of each page as it was last written. These run ahead of the ones in `Tables`, since a page can
  // be evicted and read back between two checkpoints.
  pub readonly fingerprints: Fingerprints,

  // The rest is for proofs. Each page that this run has read or changed, as it stands now:
  pub readonly pages: ProofOnly<SpecMap<PageNumber, Page>> = proof_only(SpecMap()),

  // Each page as this run last wrote it to the file, or read it from there:
  in_file: ProofOnly<SpecMap<PageNumber, Page>> = proof_only(SpecMap()),

  // What the proofs assume of the disk: every read so far has agreed with `in_file`.
  pub readonly reads_back: ProofOnly<Bool> = proof_only(true),

  // The pieces that earlier runs left, in the pages that this one has met so far:
  pub readonly inherited: ProofOnly<List<Piece>> = proof_only([]),
}
  claim every number, slot in @slots { @pages.get(number) == slot.page }

  // No change is dropped from memory, or taken to be written, until it's in the file.
  claim every number: PageNumber {
    (@slots.get(number) is some(slot) and slot.last_change is not none)
      or @in_file.get(number) == @pages.get(number)
  }

  // Only `apply` changes a page, however the pages move between memory and the file.
  claim every method except [apply] { @has_same_pages(old self, none) }

  // Only `apply` makes a page unwritten, or alters an unwritten page or its last change.
  claim every method except [apply] {
    every number: PageNumber { @has_no_new_change(old self, number) }
  }

type Slot {
  page: Page,
  last_change: Position?,  // This is none if the page file has the same contents.
  was_used: Bool = false,
}

// Opens the page file, whose first `synced_pages` are known to have been on the disk. The rest are
// cut off, since the log rebuilds them, and a new block whose sync failed may never be usable.
pub fn open(
  folder: io.Folder,
  synced_pages: Size,
  take fingerprints: Fingerprints,
  capacity: Capacity,
) -> Cache {
  file = folder.open_to_write(files.pages_name)
  size = file.size()
  if size / page_size < synced_pages { fail Damaged { what: "the page file is too short" } }
  if size > synced_pages * page_size { file.resize(synced_pages * page_size) }
  Cache { file, file_pages: synced_pages, capacity, fingerprints }
}

// Fails if the file may be an older copy that's behind in a page which the log won't rebuild.
//
// This goes back through the pages from the last that was written. A piece shows that the file is
// from after its transaction began, so the pages that were written before then needn't be read, and
// damage to them is left to be found when they are. A later page that's damaged can't be told from
// one that was torn when the file was copied.
pub fn Cache.refuse_older_file(self, rebuilt: Set<PageNumber>) {
  var relied_on = @fingerprints.entry_list().filter(entry => not rebuilt.has(entry.key))
  relied_on.sort_by_int(entry => entry.value.taken_at)

  var reached: Position = 0  // The file is known to be from after this.
  for entry in reverse relied_on {
    (number, expected) = (entry.key, entry.value)
    if expected.taken_at <= reached { return }
    saved = read_bytes(@file, number)
    found = page.decode(number, saved)
    if not expected.matches(saved) {
      fail if found is none { bad_page(number) } else { older_page(number) }
    }

    if found is some(current) {
      for piece in current.pieces { reached = max(reached, piece.transaction) }
    }
  }
}

// Takes a fingerprint of what the file holds for this page.
pub fn Cache.read_fingerprint(self, number: PageNumber, position: Position) -> Fingerprint {
  saved = read_bytes(@file, number)
  if page.decode(number, saved) is none { return fingerprint.of_damaged(saved, position) }
  fingerprint.of(saved, position)
}

pub fn Cache.add_fingerprints(edit self, taken: Fingerprints) {
  fingerprint.add_missing(edit @fingerprints, taken)
}

// Passes a page to `look`, after reading it from the file if need be.
pub fn Cache.with_page<R: Owned, E>(
  edit self,
  number: PageNumber,
  edit log: Wal,
  look: fn(Page) -> R fails E,
) -> R {
  @load(number, edit log)
  look(@slots[number].page)
}

// Makes the change that was logged at this position.
pub fn Cache.apply(
  edit self,
  position: Position,
  number: PageNumber,
  change: Change,
  edit log: Wal,
) {
  // This is now the page's last change, so the page isn't written until it's durable.
  claim if succeeds {
    @slots.get(number) is some(slot) and slot.last_change == position
  }

  claim every other: PageNumber { other == number or @has_no_new_change(old self, other) }

  // The page gets just this change, and no other page gets any.
  claim @has_same_pages(old self, number)
  claim if succeeds and @reads_back {
    @pages.get(number) is some(now) and match (old @pages).get(number) {
      some(was) => is_after(now, change, was)
      none => any was: Page { is_after(now, change, was) and @inherits(was) }
    }
  }

  match change {
    :create(_, previous) => {
      if number == @file_pages { @grow() }
      @make_room(number, edit log)
      @slots[number] = Slot { page: Page.new(previous), last_change: none }
    }
    :image(image) => {
      @make_room(number, edit log)
      @slots[number] = Slot { page: image, last_change: none }
    }
    :add(piece) => {
      @load(number, edit log)

      // allow(slow-guard): it adds up the sizes of one page's pieces.
      @slots[number].page.add(piece)
    }
    :undo(transaction) => {
      @load(number, edit log)
      @slots[number].page.undo(transaction)
    }
  }

  prove if change is :create(_, _) | :image(_) {
    is_after(@slots[number].page, change, Page.new(none))
  }

  @slots[number].last_change = position
  @pages = proof_only(@pages.with_entry(number, @slots[number].page))
  prove @inherits(Page.new(none))
}

// For proofs, counts all that's in the pages now as left by earlier runs. Recovery ends with this.
pub fn Cache.inherit_pages(edit self) {
  claim every number: PageNumber {
    if @pages.get(number) is some(found) { @inherits(found) }
  }

  @inherited = proof_only(@inherited + @pages.entry_list().flat_map(entry => entry.value.pieces))
}

// Returns true if the page has a change that hasn't been written to the page file.
pub fn Cache.is_unwritten(self, number: PageNumber) -> Bool {
  @slots.get(number) is some(slot) and slot.last_change is not none
}

// Writes a page to the file, if it has changed.
pub fn Cache.write(edit self, number: PageNumber, edit log: Wal) {
  claim before write_page(_, written, contents, last_change, _) {
    written == number
      and (old @slots).get(number) is some(slot)
      and slot.page == contents
      and slot.last_change == last_change
  }

  claim if succeeds { not @is_unwritten(number) }
  claim if (old self).is_unwritten(number) and not @is_unwritten(number) { write_page returned _ }

  edit slot = @slots.get(number) else return
  last_change = slot.last_change else return
  @fingerprints[number] = write_after_log(@file, number, slot.page, last_change, edit log)
  slot.last_change = none
  @in_file = proof_only(@in_file.with_entry(number, slot.page))
}

fn write_after_log(
  file: io.File,
  number: PageNumber,
  changed: Page,
  last_change: Position,
  edit log: Wal,
) -> Fingerprint {
  require last_change < log.next

  if last_change >= log.durable { log.flush() }
  write_page(file, number, changed, last_change, log)
}

fn write_page(
  file: io.File,
  number: PageNumber,
  changed: Page,
  last_change: Position,
  log: Wal,
) -> Fingerprint {
  // The write-ahead rule. Without it, a crash could leave a piece that nothing knows to undo.
  proved require last_change < log.durable
  claim if succeeds {
    any io.File.write_at(_, at, data) returned _ {
      at == number * page_size and data == changed.encode(number) and result.matches(data)
    }
  }

  saved = changed.encode(number)
  file.write_at(number * page_size, saved)
  fingerprint.of(saved, log.next)
}

// Gives a new page its place at once, so that the file never has a hole.
fn Cache.grow(edit self) {
  @file.write_at(@file_pages * page_size, blank_page)
  @file_pages += 1
}

fn Cache.load(edit self, number: PageNumber, edit log: Wal) {
  claim if succeeds { @slots.has(number) }
  claim if succeeds and not (old @slots).has(number) {
    any read_page(_, asked, expected) returned found {
      asked == number
        and expected == (old @fingerprints).get(number)
        and @pages.get(number) == found
    }
  }

  if edit @slots.get(number) is some(slot) {
    slot.was_used = true
    return
  }

  found = read_page(@file, number, @fingerprints.get(number))
  @make_room(number, edit log)
  @reads_back = proof_only(@reads_back and (@in_file.get(number) else found) == found)
  @inherited = proof_only(if @in_file.has(number) { @inherited } else { @inherited + found.pieces })
  @in_file = proof_only(@in_file.with_entry(number, found))
  @pages = proof_only(@pages.with_entry(number, found))
  @slots[number] = Slot { page: found, last_change: none }
}

fn read_page(file: io.File, number: PageNumber, expected: Fingerprint?) -> Page {
  claim if succeeds {
    any io.File.read_exact(_, at, _) returned some(saved) {
      at == number * page_size
        and page.decode(number, saved) == result
        and if expected is some(known) { known.matches(saved) }
    }
  }

  saved = read_bytes(file, number)
  found = page.decode(number, saved) else fail bad_page(number)
  if expected is some(known) and not known.matches(saved) { fail older_page(number) }
  found
}

fn read_bytes(file: io.File, number: PageNumber) -> List<u8> {
  file.read_exact(number * page_size, page_size) else fail bad_page(number)
}

// Makes a place in memory for this page, unless it has one.
fn Cache.make_room(edit self, number: PageNumber, edit log: Wal) {
  claim identical(@pages, old @pages)

  if @slots.has(number) { return }
  while @slots.size >= @capacity {
    invariant every other: PageNumber { @has_no_new_change(old self, other) }
    invariant identical(@pages, old @pages) and @has_same_pages(old self, none)

    @try_to_evict(edit log)
  }

  @eviction_order.push_back(number)
}

// Evicts the page that's next in line. If it was used since its last turn, it goes to the back.
fn Cache.try_to_evict(edit self, edit log: Wal) {
  number = @eviction_order.pop_front() else panic("every cached page is in the eviction order")
  if replace(edit @slots[number].was_used, false) {
    @eviction_order.push_back(number)
  } else {
    @write(number, edit log)
    _ = @slots.swap_remove(number)
  }
}

// The page is as it was in `earlier`, with the same last change, unless it has none to write.
spec fn Cache.has_no_new_change(self, earlier: Cache, number: PageNumber) -> Bool {
  if @slots.get(number) is some(slot) and slot.last_change is not none {
    earlier.slots.get(number) is some(was)
      and was.page == slot.page
      and was.last_change == slot.last_change
  } else {
    true
  }
}

// Every page but `changed` is as it was in `earlier`, or has been read for the first time since.
pub spec fn Cache.has_same_pages(self, earlier: Cache, changed: PageNumber?) -> Bool {
  (every piece in earlier.inherited { @inherited.has(piece) })
    and if @reads_back {
      earlier.reads_back and every number: PageNumber {
        number == changed or match earlier.pages.get(number) {
          some(was) => @pages.get(number) == was
          none => if @pages.get(number) is some(found) { @inherits(found) }
        }
      }
    }
}

pub spec fn Cache.pieces(self, number: PageNumber) -> [Piece] {
  if @pages.get(number) is some(found) { found.pieces } else { [] }
}

pub spec fn Cache.inherits(self, found: Page) -> Bool {
  every piece in found.pieces { @inherited.has(piece) }
}

// `now` is what this change makes of the page `was`.
pub spec fn is_after(now: Page, change: Change, was: Page) -> Bool {
  match change {
    :create(_, previous) => now.previous == previous and now.pieces.is_empty()
    :image(image) => now == image
    :add(piece) => now.previous == was.previous and now.pieces == was.pieces + [piece]
    :undo(transaction) => now.previous == was.previous
      and now.pieces == was.pieces.filter(piece => piece.transaction != transaction)
  }
}

fn bad_page(number: PageNumber) -> Damaged {
  Damaged { what: "page {number} can't be read from the page file" }
}

fn older_page(number: PageNumber) -> Damaged {
  Damaged {
    what: "page {number} isn't as it was last written, so the page file may be an older copy",
  }
}
