// An older version of a page passes its own checksum. So a fingerprint of each page is kept outside
// the page file, in the checkpoints.
import xxh
import ./page { PageNumber }

pub data Fingerprint { hash: u64 }

pub type Fingerprints = Map<PageNumber, Fingerprint>

pub fn of(saved: [u8]) -> Fingerprint { Fingerprint { hash: xxh.xxh64(saved) } }

pub fn Fingerprint.matches(self, saved: [u8]) -> Bool { @hash == xxh.xxh64(saved) }
