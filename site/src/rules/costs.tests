import ./samples { Who, care, home, rent, share }

const family =
  home([("Ann Lee", 40), ("Bo Lee", 18), ("Cy Lee", 17), ("Dot Lee", 13), ("Kit Lee", 12)]).people

test "a cost counts while its payer is a member of 18 or older" {
  expect [0, 1, 2, 5].map(payer => rent(1, Who(payer), 500).counts_for(family))
    == [true, true, false, false]
}

test "child care also needs its child to be a member under 13" {
  expect [3, 4, 5].map(child => care(1, 0, Who(child), 90).counts_for(family))
    == [false, true, false]
  expect not care(1, 2, 4, 90).counts_for(family)
}

test "costs are listed by payer, kind and amount, and not as they were entered" {
  entered =
    [rent(1, 1, 50), care(2, 0, 4, 10), rent(3, 0, 700), rent(4, 2, 5), rent(5, 0, 600)].list()
  lines = cost_lines(each(entered, entered.reversed()), family)
  expect lines.map(line => "{line.payer}: {title(line.cost.kind, line.child)} {line.cost.amount}")
    == [
      "Ann Lee: Rent or mortgage 600.00",
      "Ann Lee: Rent or mortgage 700.00",
      "Ann Lee: Child care for Kit Lee 10.00",
      "Bo Lee: Rent or mortgage 50.00",
    ]
  expect total(lines) == 1360
}

test "equal payments are listed by what they're a share of, and not by their ids" {
  [a, b, c] = each([1, 2, 3], [3, 2, 1])
  entered = [
    share(a, 0, 500, Whole { bill_id: 7, amount: 1500 }),
    rent(b, 0, 500),
    share(c, 0, 500, Whole { bill_id: 8, amount: 1000 }),
    share(4, 1, 1000, Whole { bill_id: 7, amount: 1500 }),
    share(5, 1, 500, Whole { bill_id: 8, amount: 1000 }),
  ]
  expect cost_lines(entered, family)[..3].map(line => line.cost.share_of?.amount)
    == [none, 1000, 1500]
}

test "a share reads as a cost of one's own unless all of its bill counts" {
  whole = Whole { bill_id: 7, amount: 1000 }
  entered = [share(1, 0, 500, whole), share(2, each(Who(2), Who(5)), 500, whole)]
  expect cost_lines(entered[..each(1, 2)], family) == cost_lines([rent(1, 0, 500)], family)
}
