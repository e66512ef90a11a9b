test "$1,000 comes to a different monthly figure at each interval" {
  expect per_month(1000, :weekly) == 4333.33
  expect per_month(1000, :every_two_weeks) == 2166.67
  expect per_month(1000, :twice_a_month) == 2000
  expect per_month(1000, :monthly) == 1000
  expect per_month(1000, :quarterly) == 333.33
  expect per_month(1000, :yearly) == 83.33
}

test "half a cent rounds up, and less rounds down" {
  expect per_month(0.06, :yearly) == 0.01
  expect per_month(0.05, :yearly) == 0
}

test "the largest amount is worked out exactly" {
  expect per_month(9_999_999.99, :weekly) == 43_333_333.29
}

test "a year's calendar has every payday" {
  for interval in Interval.all {
    expect paydays_by_month(interval).sum() == interval.paydays_a_year
  }

  expect paydays_by_month(:every_two_weeks).count(paydays => paydays == 3) == 2
}

test "an amount is read as it's printed on a pay stub" {
  expect read_amount(" $ 1,250.5 ") == 1250.50
  expect read_amount("900") == 900
  expect read_amount(each("", "0", "-5", "12,50", "1.250,50", "1.2,5", "1.999", "1e3", "ten"))
    is none
}

test "a comma that doesn't mark thousands is refused" {
  expect read_amount(each("0,500", ",500", "1234,567", "01,500", "500,", "1,,500")) is none
}

test "a point that may mark thousands is refused" {
  expect read_amount(each("1.250", "2.000")) is none
}

// Reads digits, commas and points one at a time, with nothing shared with read_amount.
fn model_cents(text: Str) -> Int? {
  point = text.find('.') else text.size
  var cents = 0, scale = 100
  for at, byte in text.bytes {
    if text.has(',') and at < point and (point - at) % 4 == 0 {
      if byte != ',' or text[0] is '0' | ',' { return none }
    } else if at != point {
      cents = cents * 10 + (try byte.to_digit(10))
      if at > point { scale /= 10 }
    }
  }

  if 1 <= cents * scale <= 999_999_999 { cents * scale } else { none }
}

test "every short text of digits, commas and points is read as a slow model reads it" {
  var texts: List<Text> = [""]
  for _ in 0..8 {
    texts = texts.flat_map(text => ["0", "7", ",", "."].map(next => "{text}{next}"))
    for text in texts {
      expect (text, read_amount(text)?.units) == (text, model_cents(text))
    }
  }
}

test "an amount reads back as it's shown" (amount: Amount) {
  expect read_amount(dollars(amount)) == amount
}
