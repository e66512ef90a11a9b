import test_tabs { BrowserTab, css }
import ../helpers { add_person, choose, in_card, open_with, remove_person }
import ../rules/bills
import ../rules/draft { Draft }
import ../rules/pay { Amount, Income }
import ../rules/samples { home, nights, rent }

with test_tabs

const box = "Split evenly among the adults who live here"
const whole_bill = "Dollars in one payment, the whole bill"
const third_of_rent = "$500.00 once a month, a share of $1,500.00"

fn job(id: Int, amount: Amount) -> Income {
  Income { id, source: :job, payer: "", amount, interval: :monthly }
}

fn housemates() -> Draft {
  var draft = home([("Ann", 30), ("Bo", 31), ("Cy", 40)])
  for id in [1, 2] {
    draft.relate(id, :housemate, 0)
    draft.shop_with(id, 0)
  }

  draft.record(0, :income(job(1, 1600)))
  draft.record(1, :no_income(true))
  draft.record(2, :income(job(2, 900)))
  draft
}

fn sharing_rent() -> Draft {
  var draft = housemates()
  draft.save_bill(bills.split(rent(1, 0, 1500), draft.people, 10) else panic("three can share"))
  draft
}

fn total(tab: BrowserTab) -> Text { tab.texts(css(".total output")).join("") }

// Each row's payer and payment. This leaves the tab on the Application step.
fn claimed(tab: BrowserTab) -> List<Text> {
  tab.click("Application")
  payments = tab.texts(css("table[aria-label=Costs] tbody tr > :nth-child(4)"))
  payers = tab.texts(css("table[aria-label=Costs] tbody tr > :first-child"))
  List.filled_by(payers.size, at => "{payers[at]}: {payments[at]}")
}

// The costs' total, the estimate and the number of proofs, from the Application step.
fn outcome(tab: BrowserTab) -> (Text, Text, Int) {
  tab.click("Application")
  costs = tab.texts(css(".sum strong"))[1..].join("")
  (costs, tab.texts(css(".award dd"))[8], tab.count(css(".proofs li")))
}

fn in_row_of(name: Str, button: Str) -> Text { in_card(name, "[aria-label='{button}']") }

// This leaves the form open.
fn enter_bill(tab: BrowserTab, payer: Str, kind: Str, amount: Str, interval: Str) {
  tab.click("Add cost for {payer}")
  tab.type("Kind of cost", kind)
  expect not tab.is_checked(box) and not tab.is_visible(whole_bill)
  tab.click(box)
  tab.type(whole_bill, amount)
  tab.click(interval)
}

fn previewed(tab: BrowserTab) -> List<Text> { tab.texts(css(".shares li")) }

test "the step and the application say what a share is a share of" {
  tab = open_with(sharing_rent(), :costs)
  expect tab.texts(css(".what small"))
    == List.filled(3, "Once a month: $500.00, a share of $1,500.00")
  expect total(tab) == "$1,500.00" and tab.count(css(".note")) == 0
  expect claimed(tab) == ["Ann: {third_of_rent}", "Cy: {third_of_rent}", "Bo: {third_of_rent}"]
}

test "an outsider's share stays in the draft, and removing them changes no word of the sheets" {
  tab = open_with(sharing_rent(), :meals)
  choose(tab, "Cy", "On their own")
  tab.click("Costs")
  expect total(tab) == "$1,000.00"
  expect tab.texts(css(".footnote li")) == [
    "Rent or mortgage, $500.00 a month paid by Cy, a share of $1,500.00 once a month, doesn’t count, because Cy is in a separate household.",
  ]
  expect claimed(tab) == ["Ann: {third_of_rent}", "Bo: {third_of_rent}"]
  sheets = tab.texts(css(".sheet"))
  expect not sheets.join("").contains("Cy")
  remove_person(tab, "Cy")
  tab.click("Application")
  expect tab.texts(css(".sheet")) == sheets
}

test "Undo brings back every share but that of someone who has since been removed" {
  tab = open_with(sharing_rent(), :costs)
  tab.click(in_row_of("Bo", "Remove Rent or mortgage"))
  expect total(tab) == "$0.00"
    and tab.is_visible("Removed: Rent or mortgage, with everyone’s share")
  remove_person(tab, "Bo")
  tab.click("Undo")
  tab.click("Costs")
  expect total(tab) == "$1,000.00"
  expect tab.texts(in_card("Ann", ".note")) == [
    "Someone who shared this bill was removed, so its shares come to $1,000.00 of $1,500.00. Edit it if that has changed who pays what.",
  ]
}

test "a rent that's split from Ann's form gives each of three adults a share and a proof" {
  tab = open_with(housemates(), :costs)
  expect outcome(tab) == ("", "$200.00", 4)
  tab.click("Costs")
  enter_bill(tab, "Ann", "Rent or mortgage", "1,500", "Once a month")
  expect previewed(tab) == ["Ann $500.00", "Cy $500.00", "Bo $500.00"]
  tab.click("Save cost")
  for _ in 0..2 {
    expect claimed(tab) == ["Ann: {third_of_rent}", "Cy: {third_of_rent}", "Bo: {third_of_rent}"]
    expect outcome(tab) == ("$1,500.00", "$380.00", 7)
    expect tab.texts(css(".award dd"))[4] == "$600.00"
    tab.reload()
  }
}

test "editing Cy's share opens the whole bill, and saving it gives Cy the odd cent" {
  tab = open_with(sharing_rent(), :costs)
  tab.click(in_row_of("Cy", "Edit Rent or mortgage"))
  expect tab.value(whole_bill) == "1500.00" and tab.is_checked(box)
  tab.type(whole_bill, "1,000")
  expect previewed(tab) == ["Cy $333.34", "Ann $333.33", "Bo $333.33"]
  tab.click("Save cost")
  expect claimed(tab) == [
    "Ann: $333.33 once a month, a share of $1,000.00",
    "Cy: $333.34 once a month, a share of $1,000.00",
    "Bo: $333.33 once a month, a share of $1,000.00",
  ]
  expect outcome(tab) == ("$1,000.00", "$230.00", 7)
}

test "saved with the box unticked, a bill becomes one person's cost" {
  tab = open_with(sharing_rent(), :costs)
  tab.click(in_row_of("Ann", "Edit Rent or mortgage"))
  tab.click(box)
  tab.type("Dollars in one payment, only Ann’s own share", "1,200")
  expect previewed(tab).is_empty()
  tab.click("Save cost")
  expect claimed(tab) == ["Ann: $1,200.00 once a month"]
  expect outcome(tab) == ("$1,200.00", "$290.00", 5)
}

test "removing one share removes its bill and no other, and one Undo brings it back" {
  tab = open_with(sharing_rent(), :costs)
  enter_bill(tab, "Bo", "Utilities", "200", "Every three months")
  tab.click("Save cost")
  for (name, paid, monthly) in [
    ("Ann", "$66.66", "$22.22"), ("Bo", "$66.68", "$22.23"), ("Cy", "$66.66", "$22.22"),
  ] {
    expect tab.texts(in_card(name, ".what small"))[1]
      == "Every three months: {paid} × 4 payments ÷ 12, a share of $200.00"
    expect tab.texts(in_card(name, ".monthly strong")) == ["$500.00", monthly]
  }

  expect total(tab) == "$1,566.67"
  tab.click(in_row_of("Bo", "Remove Rent or mortgage"))
  expect tab.texts(css(".what strong")) == List.filled(3, "Utilities") and total(tab) == "$66.67"
  tab.click("Undo")
  expect total(tab) == "$1,566.67"
}

test "a bill that can't give everyone a cent is refused" {
  tab = open_with(housemates(), :costs)
  before = tab.stored(:local, "draft")
  enter_bill(tab, "Ann", "Utilities", "0.02", "Once a month")
  tab.click("Save cost")
  expect tab.texts(css("dialog .danger"))
    == ["That’s too small to give each of the 3 adults a cent. Enter at least $0.03."]
  expect tab.stored(:local, "draft") == before and previewed(tab).is_empty()
  tab.type(whole_bill, "0.03")
  tab.click("Save cost")
  expect tab.texts(css(".monthly strong")) == ["$0.01", "$0.01", "$0.01"]
}

test "a couple's shares are at the bill's interval, and their teenager has none" {
  var draft = home([("Ann", 30), ("Bo", 31), ("Kit", 17)])
  draft.relate(1, :partner, 0)
  draft.relate(2, :child, 0)
  draft.shop_with(1, 0)
  draft.record(0, :income(job(1, 2400)))
  draft.record(1, :no_income(true))
  draft.update(2, kit => (kit.nights, kit.is_in_school) = (nights(14), true))
  tab = open_with(draft, :costs)
  enter_bill(tab, "Ann", "Rent or mortgage", "600", "Every two weeks")
  expect previewed(tab) == ["Ann $300.00", "Bo $300.00"]
  tab.click("Save cost")
  expect tab.texts(css(".monthly strong")) == ["$650.00", "$650.00"]
  paid = "$300.00 every two weeks, a share of $600.00"
  expect claimed(tab) == ["Ann: {paid}", "Bo: {paid}"] and outcome(tab).1 == "$356.00"
  tab.click("Costs")
  tab.click(in_row_of("Ann", "Edit Rent or mortgage"))
  tab.click("Twice a month")
  tab.click("Save cost")
  expect tab.texts(css(".monthly strong")) == ["$600.00", "$600.00"] and outcome(tab).1 == "$326.00"
}

test "the box is offered once there's a second adult, and never for child care" {
  var draft = home([("Ann", 30), ("Kit", 5)])
  draft.relate(1, :child, 0)
  draft.record(1, :nights(nights(14)))
  draft.record(0, :no_income(true))
  tab = open_with(draft, :costs)
  tab.click("Add cost for Ann")
  expect not tab.is_visible(box)
  tab.click("Cancel")
  tab.click("People")
  add_person(tab, "Bo", "31")
  tab.click("Family")
  tab.type("Bo is your…", "Spouse or partner")
  tab.click("Meals")
  choose(tab, "Bo", "With you")
  tab.click("Income")
  tab.click("Bo has no income")
  tab.click("Costs")
  enter_bill(tab, "Ann", "Rent or mortgage", "100", "Once a month")
  for (kind, is_offered) in [
    ("Rent or mortgage", true), ("Utilities", true), ("Child care", false),
  ] {
    tab.type("Kind of cost", kind)
    expect tab.is_visible(box) == is_offered and tab.is_visible(whole_bill) == is_offered
  }

  // The box was ticked before the kind was changed.
  tab.click("Save cost")
  expect claimed(tab) == ["Ann: $100.00 once a month"]
}
