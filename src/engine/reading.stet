// Reading a cabin's committed inspections and voids from its pages.
part of engine

// Returns, in order, every cabin that has a page. Its history may still be empty.
pub fn Engine.cabins(self) -> List<Name> { @tables.newest_pages.keys().sorted() }

// Passes each of a cabin's committed inspections to `visit`, in the order they were recorded,
// unless it's voided.
pub fn Engine.history<E>(edit self, cabin: Name, visit: fn(Inspection) fails E) {
  proved require @is_sound()

  @entries(cabin, entry => {
    if entry.void is none { visit(entry.inspected) }
  })
}

// Passes on each of a cabin's committed inspections, voided or not, in the order they were
// recorded.
pub fn Engine.entries<E>(edit self, cabin: Name, visit: fn(Entry) fails E) {
  proved require @is_sound()

  surveyed = @survey(cabin)
  numbers = numbering.numbers(surveyed.ranks)
  voids = @read_voids(cabin, surveyed)
  var at = 0
  @read_pages(cabin, surveyed.pages, :inspection, (take inspected: Inspection) => {
    visit(Entry { number: numbers[at], inspected, void: voids.get(numbers[at]) })
    at += 1
  })
}

// Passes on the same entries, by number.
pub fn Engine.audit<E>(edit self, cabin: Name, visit: fn(Entry) fails E) {
  proved require @is_sound()

  var sorter = numbering.Sorter.new()
  @entries(cabin, entry => sorter.add(entry, visit))
}

// Returns a cabin's committed voids, by the numbers of their inspections.
fn Engine.read_voids(edit self, cabin: Name, surveyed: Survey) -> Map<Number, Void> {
  proved require @is_sound()
  claim if succeeds { @is_sound() }

  // Each was put together from committed pieces.
  claim if succeeds {
    every number, void in result {
      void.number == number
        and any Engine.decode<Void>(_, decoded_cabin) returned decoded {
          decoded_cabin == cabin and decoded == void
        }
    }
  }

  var voids = Map<Number, Void>()
  @read_pages(cabin, surveyed.void_pages, :void, (take void: Void) => voids[void.number] = void)
  voids
}

// Passes on what's committed of one kind in these pages, oldest first.
fn Engine.read_pages<T: Bytes<bytes.Anywhere> + Owned + Equal, E>(
  edit self,
  cabin: Name,
  newest_first: [PageNumber],
  kind: Kind,
  visit: fn(take T) fails E,
) {
  proved require @is_sound()
  claim if succeeds { @is_sound() }

  var encoded = List<u8>()
  spec var parts: [Piece] = []
  for number in reverse newest_first {
    invariant @is_sound() and @are_committed(parts) and encoded == joined(parts)

    for piece in @committed_pieces(number) {
      invariant @are_committed(parts) and encoded == joined(parts)

      if piece.kind != kind { continue }
      encoded.extend(piece.bytes)
      spec parts = parts + [piece]
      if piece.is_last {
        visit(@decode<T>(cabin, encoded, proof_only(parts)))
        encoded.clear()
        spec parts = []
      }
    }
  }

  if not encoded.is_empty() { fail bad_history(cabin) }
}

// An aborted transaction has no pieces left, so a piece is committed unless its transaction is
// open. The claims say what's committed in their own way, by `Engine.is_committed`.
//
// This runs twice for each piece that's read. Without `inline`, a listing takes 1% longer.
inline fn counts_as_committed(piece: Piece, known: Tables) -> Bool {
  not known.open.has(piece.transaction)
}

fn Engine.committed_pieces(edit self, number: PageNumber) -> List<Piece> {
  proved require @is_sound()
  claim if succeeds { @is_sound() and @are_committed(result) }
  claim if succeeds {
    result == @cache.pieces(number).filter(piece => not @tables.open.has(piece.transaction))
  }

  // Nothing that this run has committed is hidden.
  claim if succeeds {
    every piece in @cache.pieces(number) {
      if @committed.has(piece.transaction) { result.has(piece) }
    }
  }

  @cache.with_page(number, edit @log, found => {
    found.pieces.filter(piece => counts_as_committed(piece, @tables))
  })
}

// Reads an inspection or a void from the bytes of these pieces.
fn Engine.decode<T: Bytes<bytes.Anywhere> + Owned + Equal>(
  self,
  cabin: Name,
  encoded: [u8],
  parts: ProofOnly<[Piece]>,
) -> T {
  proved require @are_committed(parts) and encoded == joined(parts)
  claim if succeeds { bytes.try_decode<T>(encoded) == result }

  bytes.try_decode<T>(encoded) else fail bad_history(cabin)
}

spec fn joined(parts: [Piece]) -> [u8] { parts.flat_map(piece => piece.bytes) }

// What a walk along a cabin's pages finds, without decoding what's in them.
data Survey {
  pages: List<PageNumber> = [],       // newest first
  void_pages: List<PageNumber> = [],  // those of them that hold committed voids
  ranks: List<Rank> = [],             // of each committed inspection, in recording order
}

fn Engine.survey(edit self, cabin: Name) -> Survey {
  claim if succeeds and (old self).is_sound() { @is_sound() }

  var surveyed = Survey {}, next = @tables.newest_pages.get(cabin)
  while next is some(number) {
    invariant if (old self).is_sound() { @is_sound() }

    surveyed.pages.push(number)
    next = @cache.with_page(number, edit @log, found => {
      for piece in reverse found.pieces {
        if not counts_as_committed(piece, @tables) { continue }
        if piece.kind is :void {
          if surveyed.void_pages.last() != number { surveyed.void_pages.push(number) }
        } else if piece.is_last {
          surveyed.ranks.push(@tables.commit_order.rank(piece.transaction))
        }
      }

      found.previous
    })
  }

  surveyed.ranks.reverse()
  surveyed
}

fn bad_history(cabin: Name) -> Damaged { Damaged { what: "the history of {cabin} can't be read" } }
