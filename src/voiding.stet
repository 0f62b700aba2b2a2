// Which inspections may be voided.
import ./inspection { Name, Number }
import ./page { Transaction }

pub type Refusal = no_inspection | already_voided | being_voided(Transaction)

// What this run knows of the cabins that it has had voids for, so that each void needn't read its
// cabin again. None of it is saved, since the pages have the voids themselves.
pub type Register {
  counts: Map<Name, Size> = Map(),  // Each cabin has at least this many committed inspections.
  voided: Set<(Name, Number)> = Set(),
  reserved: Map<(Name, Number), Transaction> = Map(),  // the voids of open transactions
}

pub fn Register.new() -> Register { Register {} }

// Returns true if this inspection is known to be committed.
pub fn Register.knows(self, cabin: Name, number: Number) -> Bool {
  @counts.get(cabin) is some(count) and 1 <= number <= count
}

// Takes in what a cabin's pages say is committed.
pub fn Register.learn(edit self, cabin: Name, count: Size, voided: [Number]) {
  @counts[cabin] = count
  for number in voided { _ = @voided.add((cabin, number)) }
}

// Lets this transaction void an inspection, and no other until it ends.
pub fn Register.reserve(edit self, cabin: Name, number: Number, transaction: Transaction) {
  claim succeeds == ((old self).knows(cabin, number) and not (old self).is_taken((cabin, number)))
  claim if succeeds {
    @reserved.get((cabin, number)) == transaction
  } else {
    identical(self, old self)
  }

  if not @knows(cabin, number) { fail Refusal.no_inspection }
  if @voided.has((cabin, number)) { fail Refusal.already_voided }
  if @reserved.get((cabin, number)) is some(holder) { fail Refusal.being_voided(holder) }
  @reserved[(cabin, number)] = transaction
}

pub fn Register.commit(edit self, transaction: Transaction) {
  claim every target, holder in old @reserved {
    if holder == transaction { @voided.has(target) } else { @reserved.get(target) == holder }
  }

  for target, holder in @reserved {
    if holder == transaction { _ = @voided.add(target) }
  }

  @release(transaction)
}

pub fn Register.release(edit self, transaction: Transaction) {
  claim every target, holder in old @reserved { @reserved.has(target) == (holder != transaction) }

  @reserved.retain((_, holder) => holder != transaction)
}

spec fn Register.is_taken(self, target: (Name, Number)) -> Bool {
  @voided.has(target) or @reserved.has(target)
}
