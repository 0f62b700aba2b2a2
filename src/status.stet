// Whether a cabin may run on a given day.
import time
import ./inspection { Entry }

// How many days a pass stays good for.
pub data Days { count: Int } where 0 <= count <= 9999

pub Days is Shown {
  fn text(self) -> Text { "{@count}" }
}

pub Days is FromText {
  misfit = "must be digits, from 0 to 9999"
  fn read(text: Str) -> Days? { parse_days(text) }
}

pub fn parse_days(word: Str) -> Days? { Days { count: try word.parse_digits_max(10, 9999) } }

pub type Verdict = stopped | cleared | overdue | uninspected

// One cabin's status, as far as its entries have been added.
pub type Status {
  pub readonly date: time.Date,
  pub readonly days: Int,
  pub readonly has_history: Bool = false,
  pub readonly deciding: Entry? = none,

  // For proofs, the entries so far that aren't voided, and those of them before the deciding one.
  history: ProofOnly<List<Entry>> = proof_only([]),
  earlier: ProofOnly<List<Entry>> = proof_only([]),
}
  claim @has_history == not @history.is_empty()
  claim if @deciding is some(entry) {
    entry.void is none and entry.inspected.date <= @date and @history.get(@earlier.size) == entry
  }

  // No inspection whose date has come is later than the deciding one, or after it on the same date.
  claim every at, other in @history {
    if other.inspected.date <= @date {
      @deciding is some(entry)
        and other.inspected.date <= entry.inspected.date
        and (other.inspected.date < entry.inspected.date or at <= @earlier.size)
    }
  }

pub fn Status.new(date: time.Date, days: Days?) -> Status {
  Status { date, days: days?.count else 0 }
}

// Takes in the cabin's next entry, in recording order.
pub fn Status.add(edit self, entry: Entry) {
  claim @history == if entry.void is none { old @history + [entry] } else { old @history }

  if entry.void is not none { return }
  @history = proof_only(@history + [entry])
  @has_history = true
  if entry.inspected.date > @date { return }
  if @deciding is some(latest) and latest.inspected.date > entry.inspected.date { return }
  @deciding = entry
  @earlier = proof_only(@history[..@history.size - 1])
}

pub fn Status.verdict(self) -> Verdict {
  claim (result is :uninspected) == (@deciding is none)
  claim (result is :stopped) == (@deciding is some(entry) and entry.inspected.outcome is :failed)
  claim (result is :cleared)
    == (@deciding is some(entry)
      and entry.inspected.outcome is :passed
      and entry.inspected.date.day_number() + @days >= @date.day_number())

  // A cabin that has failed doesn't run until it has passed since, and not by a future pass.
  claim every at, bad in @history {
    if result is :cleared and bad.inspected.outcome is :failed and bad.inspected.date <= @date {
      @deciding is some(good)
        and bad.inspected.date <= good.inspected.date <= @date
        and (bad.inspected.date < good.inspected.date or at < @earlier.size)
    }
  }

  inspected = @deciding?.inspected else return :uninspected
  if inspected.outcome is :failed { return :stopped }
  if @date.day_number() - inspected.date.day_number() <= @days { :cleared } else { :overdue }
}

pub fn Status.line(self) -> Text {
  if @deciding is some(entry) { "{@verdict().name} {entry.line()}" } else { "{@verdict().name}" }
}
