// How dates and numbers are put into words.
import locale
import time { Date, YearMonth }
import ../../src/sheets { Verdict }

pub fn month(of: YearMonth) -> Text { locale.date(of.first_day(), :month_and_year) }

pub fn short_month(of: YearMonth) -> Text { locale.month_name(of.month, short: true) }

pub fn deadline(due: Date, today: Date) -> Text {
  day = locale.date(due, :month_and_day)
  match time.days_between(today, due) {
    0 => "Due today"
    1 => "Due tomorrow"
    days if days > 0 => "Due {day}, in {days} days"
    else => "Overdue since {day}"
  }
}

pub table verdict(given: Verdict) -> Str {
  :fixed     => "Fixed"
  :not_fixed => "Not fixed"
}

// Scores are counted in tenths of a point.
pub fn points(tenths: Int) -> Text { locale.number(F64(tenths) / 10.0, decimals: 1) }

pub fn signed_points(tenths: Int) -> Text {
  sign = if tenths > 0 { "+" } else if tenths < 0 { "−" } else { "" }
  "{sign}{points(tenths.abs())}"
}
