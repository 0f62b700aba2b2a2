// The records of the log.
import bytes { Bytes }
import ./fingerprint { Fingerprints }
import ./inspection { Name }
import ./page { Page, PageNumber, Piece, Transaction }

// A record's position is the number of records that were logged before it.
pub type Position = Size

pub type Record =
  | begin
  | change(PageNumber, Change)
  | commit(Transaction)
  | abort(Transaction)       // Everything that it added has been undone.
  | old_pages(Fingerprints)  // The release before fingerprints wrote these pages.
  | first_begin              // A `begin`, from which on the order of commits is kept.

pub Record is Bytes { is_saved = true }

// The record that makes a page dirty is always a `create` or an `image`. So a replay never has to
// read that page from the page file, where a crash may have torn it.
pub type Change =
  | create(cabin: Name, previous: PageNumber?)
  | image(Page)
  | add(Piece)
  | undo(Transaction)
