// Turns a payment at any interval into a monthly figure.
import json { Json }

pub type Usd = Decimal(2)
pub type Amount = Usd where 0.01 <= it <= 9_999_999.99

pub table Interval | label: Str           | paydays_a_year: Int {
  weekly           | "Every week"         | 52
  every_two_weeks  | "Every two weeks"    | 26
  twice_a_month    | "Twice a month"      | 24
  monthly          | "Once a month"       | 12
  quarterly        | "Every three months" | 4
  yearly           | "Once a year"        | 1
}

pub table Source  | label: Str {
  job             | "Job"
  own_business    | "Self-employment"
  social_security | "Social Security"
  pension         | "Pension"
  unemployment    | "Unemployment benefit"
  disability      | "Disability benefit"
  child_support   | "Child support"
  other           | "Other income"
}

// An income has no default interval, so that nobody is given one that they didn't choose.
pub data Income { key id: Int, source: Source, payer: Text, amount: Amount, interval: Interval }
pub Income is Json

pub fn per_year(amount: Amount, interval: Interval) -> Usd {
  claim result.units
    == amount.units * match interval {
      :weekly => 52
      :every_two_weeks => 52 / 2
      :twice_a_month => 12 * 2
      :monthly => 12
      :quarterly => 12 / 3
      :yearly => 1
    }

  amount * interval.paydays_a_year
}

// A twelfth of the year's pay, to the nearest cent. Half a cent rounds up.
pub fn per_month(amount: Amount, interval: Interval) -> Usd {
  claim -6 < result.units * 12 - per_year(amount, interval).units <= 6

  Usd.units((per_year(amount, interval).units + 6) / 12)
}

pub fn Income.title(self) -> Text {
  if @payer.is_empty() { @source.label } else { "{@source.label} ({@payer})" }
}

pub fn Income.monthly(self) -> Usd { per_month(@amount, @interval) }

// Pay every two weeks comes to two more payments a year than pay twice a month. Rounding can hide
// that from the monthly figure only when a payment is under three cents.
pub proof fn every_two_weeks_is_not_twice_a_month(amount: Amount) {
  claim per_year(amount, :every_two_weeks) == per_year(amount, :twice_a_month) + amount * 2
  claim per_month(amount, :twice_a_month) == amount * 2
  claim if amount >= 0.03 { per_month(amount, :every_two_weeks) > amount * 2 }
}

// How many paydays fall in each month of a typical year.
pub fn paydays_by_month(interval: Interval) -> List<Int> {
  match interval {
    :weekly => every_so_many_days(7)
    :every_two_weeks => every_so_many_days(14)
    :twice_a_month => List.filled(12, 2)
    :monthly => every_so_many_months(1)
    :quarterly => every_so_many_months(3)
    :yearly => every_so_many_months(12)
  }
}

// The days gone by at the start of each month, and at the end of the year.
const days_gone = [0, 31, 59, 90, 120, 151, 181, 212, 243, 273, 304, 334, 365]

fn every_so_many_days(days: Int) -> List<Int> {
  List.filled_by(12, month => days_gone[month + 1] / days - days_gone[month] / days)
}

fn every_so_many_months(months: Int) -> List<Int> {
  List.filled_by(12, month => if (month + 1) % months == 0 { 1 } else { 0 })
}

// Reads an amount as it's printed on a pay stub, such as "$1,250.50". Many countries swap the comma
// and the point, so "12,50" is refused and not taken for $1,250, and "1.250" isn't taken for $1.25.
pub fn read_amount(typed: Str) -> Amount? {
  number = (typed.trim().strip_prefix("$") else typed).trim()
  (whole, after_point) = number.cut('.')
  cents = after_point else ""
  digits = whole.replace(",", "")
  if not is_digits(digits) or not is_digits(cents) or cents.size > 2 { return none }
  if whole.has(',') and whole != (try digits.to_int()).with_commas() { return none }
  Amount.of(try Usd.read("{digits}.{cents}"))
}

fn is_digits(text: Str) -> Bool { text.bytes.all(byte => byte.is_digit()) }

pub fn dollars(amount: Usd) -> Text {
  "${(amount.units / 100).with_commas()}.{(amount.units % 100).zero_pad(2)}"
}
