// The page file, and the pages of it that are in memory.
//
// A page is written when its place is needed, even if it has uncommitted pieces, and a commit
// writes none. Nothing here syncs the file: that's a checkpoint's job.
import io
import ./files { Damaged }
import ./page { Page, PageNumber, page_size }
import ./record { Change, Position }
import ./wal { Wal }

// A number of pages.
pub type Capacity = Int where it >= 1

pub const default_capacity = 1024

pub type Cache {
  file: io.File,
  file_pages: Size,
  capacity: Capacity,
  slots: Map<PageNumber, Slot> = Map(),
  eviction_order: Deque<PageNumber> = Deque(),
}
  // Only `apply` makes a page unwritten, or alters an unwritten page or its last change.
  claim every method except [apply] {
    every number: PageNumber { @has_no_new_change(old self, number) }
  }

type Slot {
  page: Page,
  last_change: Position?,  // This is none if the page file has the same contents.
  was_used: Bool = false,
}

// Opens the page file, whose first `synced_pages` are known to have been on the disk. The rest are
// cut off, since the log rebuilds them, and a new block whose sync failed may never be usable.
pub fn open(folder: Path, synced_pages: Size, capacity: Capacity) -> Cache {
  file = io.open_to_write(files.pages_path(folder))
  size = file.size()
  if size / page_size < synced_pages { fail Damaged { what: "the page file is too short" } }
  if size > synced_pages * page_size { file.resize(synced_pages * page_size) }
  Cache { file, file_pages: synced_pages, capacity }
}

// Passes a page to `look`, after reading it from the file if need be.
pub fn Cache.with_page<R: Owned, E>(
  edit self,
  number: PageNumber,
  edit log: Wal,
  look: fn(Page) -> R fails E,
) -> R {
  @load(number, edit log)
  look(@slots[number].page)
}

// Makes the change that was logged at this position.
pub fn Cache.apply(
  edit self,
  position: Position,
  number: PageNumber,
  change: Change,
  edit log: Wal,
) {
  // This is now the page's last change, so the page isn't written until it's durable.
  claim if succeeds {
    @slots.get(number) is some(slot) and slot.last_change == position
  }

  claim every other: PageNumber { other == number or @has_no_new_change(old self, other) }

  match change {
    :create(_, previous) => {
      if number == @file_pages { @grow() }
      @put(number, Page.new(previous), edit log)
    }
    :image(image) => @put(number, image, edit log)
    :add(piece) => {
      @load(number, edit log)

      // allow(slow-guard): it adds up the sizes of one page's pieces.
      @slots[number].page.add(piece)
    }
    :undo(transaction) => {
      @load(number, edit log)
      @slots[number].page.undo(transaction)
    }
  }

  @slots[number].last_change = position
}

// Returns true if the page has a change that hasn't been written to the page file.
pub fn Cache.is_unwritten(self, number: PageNumber) -> Bool {
  @slots.get(number) is some(slot) and slot.last_change is not none
}

// Writes a page to the file, if it has changed.
pub fn Cache.write(edit self, number: PageNumber, edit log: Wal) {
  claim before write_page(_, written, contents, last_change, _) {
    written == number
      and (old @slots).get(number) is some(slot)
      and slot.page == contents
      and slot.last_change == last_change
  }

  claim if succeeds { not @is_unwritten(number) }
  claim if (old self).is_unwritten(number) and not @is_unwritten(number) { write_page returned _ }

  edit slot = @slots.get(number) else return
  last_change = slot.last_change else return
  write_after_log(@file, number, slot.page, last_change, edit log)
  slot.last_change = none
}

fn write_after_log(
  file: io.File,
  number: PageNumber,
  changed: Page,
  last_change: Position,
  edit log: Wal,
) {
  require last_change < log.next

  if last_change >= log.durable { log.flush() }
  write_page(file, number, changed, last_change, log)
}

fn write_page(file: io.File, number: PageNumber, changed: Page, last_change: Position, log: Wal) {
  // The write-ahead rule. Without it, a crash could leave a piece that nothing knows to undo.
  proved require last_change < log.durable
  claim if succeeds {
    any io.File.write_at(_, at, data) returned _ {
      at == number * page_size and data == changed.encode(number)
    }
  }

  file.write_at(number * page_size, changed.encode(number))
}

// Gives a new page its place at once, so that the file never has a hole.
fn Cache.grow(edit self) {
  @file.write_at(@file_pages * page_size, [0; page_size])
  @file_pages += 1
}

fn Cache.load(edit self, number: PageNumber, edit log: Wal) {
  if edit @slots.get(number) is some(slot) {
    slot.was_used = true
    return
  }

  saved = @file.read_exact(number * page_size, page_size) else fail bad_page(number)
  @put(number, page.decode(number, saved) else fail bad_page(number), edit log)
}

fn Cache.put(edit self, number: PageNumber, take contents: Page, edit log: Wal) {
  if not @slots.has(number) {
    while @slots.size >= @capacity {
      invariant every other: PageNumber { @has_no_new_change(old self, other) }

      @try_to_evict(edit log)
    }

    @eviction_order.push_back(number)
  }

  @slots[number] = Slot { page: contents, last_change: none }
}

// Evicts the page that's next in line. If it was used since its last turn, it goes to the back.
fn Cache.try_to_evict(edit self, edit log: Wal) {
  number = @eviction_order.pop_front() else panic("every cached page is in the eviction order")
  if replace(edit @slots[number].was_used, false) {
    @eviction_order.push_back(number)
  } else {
    @write(number, edit log)
    _ = @slots.swap_remove(number)
  }
}

// The page is as it was in `earlier`, with the same last change, unless it has none to write.
spec fn Cache.has_no_new_change(self, earlier: Cache, number: PageNumber) -> Bool {
  if @slots.get(number) is some(slot) and slot.last_change is not none {
    earlier.slots.get(number) is some(was)
      and was.page == slot.page
      and was.last_change == slot.last_change
  } else {
    true
  }
}

fn bad_page(number: PageNumber) -> Damaged { Damaged { what: "page {number} can't be read" } }
