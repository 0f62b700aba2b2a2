// Whether a cabin may run on a given day.
import time
import ./inspection { Entry }

// How many days a pass stays good for.
pub data Days { count: Int } where 0 <= count <= 9999

pub Days is Shown {
  fn text(self) -> Text { "{@count}" }
}

pub Days is FromText {
  misfit = "must be digits, from 0 to 9999"
  fn read(text: Str) -> Days? { parse_days(text) }
}

pub fn parse_days(word: Str) -> Days? { Days { count: try word.parse_digits_max(10, 9999) } }

pub type Verdict = stopped | cleared | overdue | uninspected

// One cabin's status, as far as its entries have been added.
pub type Status {
  pub readonly date: time.Date,
  pub readonly days: Int,
  pub readonly has_history: Bool = false,
  pub readonly deciding: Entry? = none,
}

pub fn Status.new(date: time.Date, days: Days?) -> Status {
  Status { date, days: days?.count else 0 }
}

// Takes in the cabin's next entry, in recording order.
pub fn Status.add(edit self, entry: Entry) {
  if entry.void is not none { return }
  @has_history = true
  if entry.inspected.date > @date { return }
  if @deciding is some(latest) and latest.inspected.date > entry.inspected.date { return }
  @deciding = entry
}

pub fn Status.verdict(self) -> Verdict {
  inspected = @deciding?.inspected else return :uninspected
  if inspected.outcome is :failed { return :stopped }
  if @date.day_number() - inspected.date.day_number() <= @days { :cleared } else { :overdue }
}

pub fn Status.line(self) -> Text {
  if @deciding is some(entry) { "{@verdict().name} {entry.line()}" } else { "{@verdict().name}" }
}
