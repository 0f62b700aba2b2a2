// An older version of a page passes its own checksum. So a fingerprint of each page is kept outside
// the page file, in the checkpoints.
//
// A run has two sets of them. Those in `Tables` are what a checkpoint saves, and describe the page
// file as of that checkpoint. Those in `Cache` start as a copy, follow every write of a page, and
// are what a read is checked against. A page is checked as it's read, and `Cache.refuse_older_file`
// checks the last to be written as the store is opened.
import xxh
import ./page { PageNumber }
import ./record { Position }

pub data Fingerprint {
  digest: Digest,
  taken_at: Position,  // The page file had the page before this record was logged.
}

pub type Digest =
  | hash(u64)
  | checksum(u32)  // from the header of a page that was already damaged

pub type Fingerprints = Map<PageNumber, Fingerprint>

pub fn of(saved: [u8], taken_at: Position) -> Fingerprint {
  Fingerprint { digest: :hash(xxh.xxh64(saved)), taken_at }
}

// A hash of a damaged page would refuse a good copy of it too, but its header may still know one.
pub fn of_damaged(saved: [u8], taken_at: Position) -> Fingerprint {
  Fingerprint { digest: :checksum(page.stated_checksum(saved)), taken_at }
}

pub fn Fingerprint.matches(self, saved: [u8]) -> Bool {
  match @digest {
    :hash(hash) => hash == xxh.xxh64(saved)
    :checksum(checksum) => checksum == page.stated_checksum(saved)
  }
}

// A page that has a fingerprint keeps it, since a replay may have written that page again.
pub fn add_missing(edit known: Fingerprints, taken: Fingerprints) {
  for number, found in taken {
    if not known.has(number) { known[number] = found }
  }
}
