// Who gets a split bill's odd cents, and how they're rounded to a month.
import test_tabs { BrowserTab, css }
import ../helpers { cells, open_with, total }
import ../rules/bills
import ../rules/costs { Whole }
import ../rules/samples { share }
import ./housemates {
  box, claimed, enter_bill, housemates, in_row_of, outcome, previewed, sharing_rent, whole_bill,
}

with test_tabs

// Saves a bill again from this person's form, with a new amount.
fn correct_bill(tab: BrowserTab, name: Str, title: Str, amount: Str) {
  tab.click("Costs")
  tab.click(in_row_of(name, "Edit {title}"))
  tab.type(whole_bill, amount)
  tab.click("Save cost")
}

test "a new rent that's split from Cy's form gives the applicant the odd cent" {
  tab = open_with(housemates(), :costs)
  enter_bill(tab, "Cy", "Rent or mortgage", "1,000", "Once a month")
  tab.click("Save cost")
  expect tab.texts(css(".monthly strong")) == ["$333.34", "$333.33", "$333.33"]
  expect claimed(tab)[0].starts_with("Ann: $333.34") and outcome(tab).1 == "$230.00"
}

test "editing Cy's share opens the whole bill, and saving it gives the applicant the odd cent" {
  tab = open_with(sharing_rent(), :costs)
  tab.click(in_row_of("Cy", "Edit Rent or mortgage"))
  expect tab.value(whole_bill) == "1500.00" and tab.is_checked(box)
  tab.type(whole_bill, "1,000")
  expect previewed(tab) == ["Ann $333.34", "Cy $333.33", "Bo $333.33"]
  tab.click("Save cost")
  expect claimed(tab) == [
    "Ann: $333.34 once a month, a share of $1,000.00",
    "Cy: $333.33 once a month, a share of $1,000.00",
    "Bo: $333.33 once a month, a share of $1,000.00",
  ]
  expect outcome(tab) == ("$1,000.00", "$230.00", 7)
}

test "the household's adults get the odd cents before an older housemate does" {
  var draft = housemates()
  draft.shop_alone(2)
  tab = open_with(draft, :costs)
  enter_bill(tab, "Bo", "Rent or mortgage", "560.75", "Every two weeks")
  expect previewed(tab) == ["Ann $186.92", "Bo $186.92", "Cy $186.91"]
  tab.click("Save cost")
  for _ in 0..2 {
    expect claimed(tab) == ["Ann: $186.92 every two weeks", "Bo: $186.92 every two weeks"]
    expect outcome(tab) == ("$809.98", "$276.00", 5)
    correct_bill(tab, "Bo", "Rent or mortgage", "560.76")
  }
}

test "raising split utilities doesn't lower the estimate, whichever form they're edited from" {
  tab = open_with(sharing_rent(), :costs)
  enter_bill(tab, "Bo", "Utilities", "149.96", "Every three months")
  tab.click("Save cost")
  for (amount, ann, cy, bo, costs, estimate) in [
    ("149.96", "49.99", "49.99", "49.98", "$1,549.98", "$394.00"),
    ("149.97", "49.99", "49.99", "49.99", "$1,549.98", "$394.00"),
    ("200.00", "66.67", "66.67", "66.66", "$1,566.66", "$400.00"),
  ] {
    if amount != "149.96" { correct_bill(tab, "Cy", "Utilities", amount) }
    expect outcome(tab) == (costs, estimate, 10)
    paid = "every three months, a share of ${amount}"
    expect claimed(tab).filter(row => row.ends_with(paid))
      == ["Ann: ${ann} {paid}", "Cy: ${cy} {paid}", "Bo: ${bo} {paid}"]
  }
}

test "each share of a yearly bill is rounded to a month by itself" {
  tab = open_with(housemates(), :costs)
  enter_bill(tab, "Ann", "Utilities", "1,000", "Once a year")
  tab.click("Save cost")
  expect tab.texts(css(".monthly strong")) == List.filled(3, "$27.78") and total(tab) == "$83.34"
  paid = "once a year, a share of $1,000.00"
  expect claimed(tab) == ["Ann: $333.34 {paid}", "Cy: $333.33 {paid}", "Bo: $333.33 {paid}"]
  expect cells(tab, "Costs", 5) == List.filled(3, "$27.78")
  expect outcome(tab) == ("$83.34", "$200.00", 7)
}

test "a bill whose odd cents all went to one payer keeps its shares until it's saved again" {
  var draft = housemates()
  whole = Whole { bill_id: 1, amount: 200 }
  parts = [share(10, 1, 66.68, whole), share(11, 0, 66.66, whole), share(12, 2, 66.66, whole)]
  draft.save_bill(bills.find(parts, 1))
  tab = open_with(draft, :costs)
  tab.click(in_row_of("Ann", "Remove Rent or mortgage"))
  tab.click("Undo")
  tab.reload()
  expect tab.texts(css(".monthly strong")) == ["$66.66", "$66.66", "$66.68"]
  correct_bill(tab, "Bo", "Rent or mortgage", "200")
  expect tab.texts(css(".monthly strong")) == ["$66.67", "$66.67", "$66.66"]
}
