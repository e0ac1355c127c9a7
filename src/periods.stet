// A date as a catalogue or a loan form gives it: a year, a month or a whole day.
import time { Date, YearMonth }

pub type Period = year(time.Year) | month(YearMonth) | day(Date)

// Each has just one spelling, so it prints as it was typed.
pub Period is Shown, FromText {
  misfit = "must be a date, as YYYY-MM-DD, YYYY-MM or YYYY"

  fn text(self) -> Text {
    match self {
      :year(year) => year.zero_pad(4)
      :month(month) => "{month}"
      :day(date) => "{date}"
    }
  }

  fn read(text: Str) -> Period? {
    if Date.parse(text) is some(date) { return :day(date) }
    if YearMonth.parse(text) is some(month) { return :month(month) }
    if text.size != 4 { return none }
    :year(try time.Year.of(try text.parse_digits(10)))
  }
}

pub fn Period.first_day(self) -> Date {
  match self {
    :year(year) => Date { year, month: 1, day: 1 }
    :month(month) => month.first_day()
    :day(date) => date
  }
}

pub fn Period.last_day(self) -> Date {
  match self {
    :year(year) => Date { year, month: 12, day: 31 }
    :month(month) => month.last_day()
    :day(date) => date
  }
}

pub fn Period.has(self, day: Date) -> Bool {
  claim result == match self {
    :year(year) => day.year == year
    :month(month) => day.year == month.year and day.month == month.month
    :day(date) => day == date
  }

  @first_day() <= day <= @last_day()
}

// As in "on 1998-03-05" or "in 1998".
pub fn Period.with_preposition(self) -> Text {
  if self is :day(_) { "on {self}" } else { "in {self}" }
}
