import ./samples { job, nights }

fn aged(age: Age) -> Person { Person { id: 1, name: "Kit", age } }

test "a child lives here from eight nights in fourteen, wherever they're registered" {
  expect Person { ..aged(17), nights: nights(8), is_registered_here: false }.lives_here()
  expect not Person { ..aged(17), nights: nights(6), is_registered_here: true }.lives_here()
}

test "at seven nights, the registered address decides" {
  expect Person { ..aged(5), nights: nights(7), is_registered_here: true }.lives_here()
  expect not Person { ..aged(5), nights: nights(7), is_registered_here: false }.lives_here()
}

test "nights stop mattering at 18" { expect Person { ..aged(18), nights: nights(0) }.lives_here() }

test "income counts from 18, or from 16 for someone who has left school" {
  expect Person { ..aged(18), is_in_school: true }.is_earner()
  expect Person { ..aged(16), is_in_school: false }.is_earner()
  expect not Person { ..aged(17), is_in_school: true }.is_earner()
  expect not Person { ..aged(15), is_in_school: false }.is_earner()
}

test "saving an income twice keeps one, and takes back an answer of no income" {
  var person = Person { ..aged(30), has_no_income: true }
  wages = job(7, 100, interval: :weekly, payer: "Bakery")
  person.save_income(wages)
  person.save_income(Income { ..wages, amount: 120 })
  expect person.incomes == [Income { ..wages, amount: 120 }]
  expect not person.has_no_income
}
