// An older version of a page passes its own checksum. So a fingerprint of each page is kept outside
// the page file, in the checkpoints.
import xxh
import ./page { PageNumber }
import ./record { Position }

pub data Fingerprint {
  hash: u64,
  taken_at: Position,  // The page file had the page before this record was logged.
}

pub type Fingerprints = Map<PageNumber, Fingerprint>

pub fn of(saved: [u8], taken_at: Position) -> Fingerprint {
  Fingerprint { hash: xxh.xxh64(saved), taken_at }
}

pub fn Fingerprint.matches(self, saved: [u8]) -> Bool { @hash == xxh.xxh64(saved) }
