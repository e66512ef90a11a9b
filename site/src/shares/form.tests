// Splitting a bill in the cost form, and editing it there.
import test_tabs { css }
import ../helpers { add_person, choose, open_with, total, working }
import ../rules/example
import ../rules/person { Person }
import ../rules/samples { home, job, nights }
import ./housemates {
  box, claimed, enter_bill, housemates, in_row_of, long_name, outcome, previewed, sharing_rent,
  third_of_rent, whole_bill,
}

with test_tabs

test "a rent that's split from Ann's form gives each of three adults a share and a proof" {
  tab = open_with(housemates(), :costs)
  expect outcome(tab) == ("", "$200.00", 4)
  tab.click("Costs")
  enter_bill(tab, "Ann", "Rent or mortgage", "1,500", "Once a month")
  expect previewed(tab) == ["Ann $500.00", "Cy $500.00", "Bo $500.00"]
  tab.click("Save cost")
  for _ in 0..2 {
    expect claimed(tab) == ["Ann: {third_of_rent}", "Cy: {third_of_rent}", "Bo: {third_of_rent}"]
    expect outcome(tab) == ("$1,500.00", "$380.00", 7)
    expect working(tab)[4] == "$600.00"
    tab.reload()
  }
}

test "a couple's shares are at the bill's interval, and their teenager has none" {
  var draft = home([("Ann", 30), ("Bo", 31), ("Kit", 17)])
  draft.relate(1, :partner, 0)
  draft.relate(2, :child, 0)
  draft.shop_with(1, 0)
  draft.record(0, :income(job(1, 2400)))
  draft.record(1, :no_income(true))
  draft.update(2, kit => (kit.nights, kit.is_in_school) = (nights(14), true))
  tab = open_with(draft, :costs)
  enter_bill(tab, "Ann", "Rent or mortgage", "600", "Every two weeks")
  expect previewed(tab) == ["Ann $300.00", "Bo $300.00"]
  tab.click("Save cost")
  expect tab.texts(css(".monthly strong")) == ["$650.00", "$650.00"]
  paid = "$300.00 every two weeks, a share of $600.00"
  expect claimed(tab) == ["Ann: {paid}", "Bo: {paid}"] and outcome(tab).1 == "$356.00"
  tab.click("Costs")
  tab.click(in_row_of("Ann", "Edit Rent or mortgage"))
  tab.click("Twice a month")
  tab.click("Save cost")
  expect tab.texts(css(".monthly strong")) == ["$600.00", "$600.00"] and outcome(tab).1 == "$326.00"
}

test "a cost of one's own can be split later, with adults of other households too" {
  tab = open_with(example.draft(), :costs)
  tab.click("Edit Rent or mortgage")
  tab.click(box)
  expect previewed(tab)
    == ["Dana", "Ruth", "Luis", "Nia", "Marcus", "Priya"].map(name => "{name} $300.00")
  tab.click("Save cost")
  expect total(tab) == "$1,460.00" and tab.count(css(".footnote li")) == 3
  tab.click(in_row_of("Nia Okafor", "Edit Rent or mortgage"))
  tab.click(box)
  tab.click("Save cost")
  expect claimed(tab) == ["Luis Ortega: $60.00 every week", "Nia Okafor: $1,800.00 once a month"]
}

test "saved with the box unticked, a bill becomes one person's cost" {
  tab = open_with(sharing_rent(), :costs)
  tab.click(in_row_of("Ann", "Edit Rent or mortgage"))
  tab.click(box)
  tab.type("Dollars in one payment, only Ann’s own share", "1,200")
  expect previewed(tab).is_empty()
  tab.click("Save cost")
  expect claimed(tab) == ["Ann: $1,200.00 once a month"]
  expect outcome(tab) == ("$1,200.00", "$290.00", 5)
}

test "a bill that has lost a share is split afresh only when it's saved again" {
  var draft = sharing_rent()
  draft.remove(2)
  tab = open_with(draft, :costs)
  expect total(tab) == "$1,000.00" and tab.count(css(".note")) == 2
  tab.click(in_row_of("Bo", "Edit Rent or mortgage"))
  expect previewed(tab) == ["Ann $750.00", "Bo $750.00"]
  tab.click("Save cost")
  expect total(tab) == "$1,500.00" and tab.count(css(".note")) == 0
}

test "the box is offered once there's a second adult, and never for child care" {
  var draft = home([("Ann", 30), ("Kit", 5)])
  draft.relate(1, :child, 0)
  draft.record(1, :nights(nights(14)))
  draft.record(0, :no_income(true))
  tab = open_with(draft, :costs)
  tab.click("Add cost for Ann")
  expect not tab.is_visible(box)
  tab.click("Cancel")
  tab.click("People")
  add_person(tab, "Bo", "31")
  tab.click("Family")
  tab.type("Bo is your…", "Spouse or partner")
  tab.click("Meals")
  choose(tab, "Bo", "With you")
  tab.click("Income")
  tab.click("Bo has no income")
  tab.click("Costs")
  enter_bill(tab, "Ann", "Rent or mortgage", "100", "Once a month")
  for (kind, is_offered) in [
    ("Rent or mortgage", true), ("Utilities", true), ("Child care", false),
  ] {
    tab.type("Kind of cost", kind)
    expect tab.is_visible(box) == is_offered and tab.is_visible(whole_bill) == is_offered
  }

  // The box was ticked before the kind was changed.
  tab.click("Save cost")
  expect claimed(tab) == ["Ann: $100.00 once a month"]
}

test "the box keeps the focus as it's ticked and unticked" {
  tab = open_with(housemates(), :costs)
  tab.click("Add cost for Ann")
  for is_ticked in [true, false] {
    tab.press_in(box, "space")
    expect tab.is_checked(box) == is_ticked and tab.is_focused(box)
  }
}

test "ticking the box is a change that Back asks about" {
  tab = open_with(housemates(), :income)
  tab.click("Costs")
  tab.click("Add cost for Ann")
  tab.click(box)
  tab.back()
  tab.click("Stay and finish")
  expect tab.is_checked(box)
}

test "a bill that can't give everyone a cent is refused" {
  tab = open_with(housemates(), :costs)
  before = tab.stored(:local, "draft")
  enter_bill(tab, "Ann", "Utilities", "0.02", "Once a month")
  tab.click("Save cost")
  expect tab.texts(css("dialog .danger"))
    == ["That’s too small to give each of the 3 adults a cent. Enter at least $0.03."]
  expect tab.stored(:local, "draft") == before and previewed(tab).is_empty()
  tab.type(whole_bill, "0.03")
  tab.click("Save cost")
  expect tab.texts(css(".monthly strong")) == ["$0.01", "$0.01", "$0.01"]
}

test "the last adult's share doesn't become the whole bill until the box is unticked" {
  var draft = sharing_rent()
  for id in [1, 2] { draft.remove(id) }
  tab = open_with(draft, :costs)
  tab.click("Edit Rent or mortgage")
  tab.click("Save cost")
  expect tab.texts(css("dialog .danger"))
    == ["This bill can no longer be split. Untick the box, and enter only Ann’s own share."]
  expect total(tab) == "$500.00"
  tab.click(box)
  expect tab.is_visible(box) and not tab.is_checked(box)
  tab.click("Save cost")
  expect claimed(tab) == ["Ann: $1,500.00 once a month"]
}

test "the largest bill is split among forty adults to the cent, and fits a small phone" {
  set_time_limit(120s)
  var draft = housemates()
  for id in 3..40 {
    name = if id == 3 { long_name } else { "Lodger{id}" }
    draft.add(Person { id, name, age: 30, basket: 0, has_no_income: true })
    draft.relate(id, :housemate, 0)
  }

  tab = open_with(draft, :costs)
  tab.resize(320, 700)
  enter_bill(tab, "Ann", "Rent or mortgage", "9,999,999.99", "Once a month")
  expect previewed(tab)[..39].all(it => it.ends_with(" $250,000.00"))
  expect previewed(tab)[39..] == ["{long_name} $249,999.99"]
  expect not tab.overflows_horizontally(css("dialog"))
  tab.click("Save cost")
  expect total(tab) == "$9,999,999.99" and not tab.overflows_horizontally(css("html"))
  rows = claimed(tab)
  expect rows.size == 40 and rows[0] == "Ann: $250,000.00 once a month, a share of $9,999,999.99"
  expect not tab.overflows_horizontally(css("html"))
}
