import test_tabs { BrowserTab, css }
import ../helpers { choose, in_card, open_with, remove_person }
import ../rules/bills
import ../rules/draft { Draft }
import ../rules/pay { Amount, Income }
import ../rules/samples { home, rent }

with test_tabs

const third_of_rent = "$500.00 once a month, a share of $1,500.00"

fn job(id: Int, amount: Amount) -> Income {
  Income { id, source: :job, payer: "", amount, interval: :monthly }
}

fn housemates() -> Draft {
  var draft = home([("Ann", 30), ("Bo", 31), ("Cy", 40)])
  for id in [1, 2] {
    draft.relate(id, :housemate, 0)
    draft.shop_with(id, 0)
  }

  draft.record(0, :income(job(1, 1600)))
  draft.record(1, :no_income(true))
  draft.record(2, :income(job(2, 900)))
  draft
}

fn sharing_rent() -> Draft {
  var draft = housemates()
  draft.save_bill(bills.split(rent(1, 0, 1500), draft.people, 10) else panic("three can share"))
  draft
}

fn total(tab: BrowserTab) -> Text { tab.texts(css(".total output")).join("") }

// Each row's payer and payment. This leaves the tab on the Application step.
fn claimed(tab: BrowserTab) -> List<Text> {
  tab.click("Application")
  payments = tab.texts(css("table[aria-label=Costs] tbody tr > :nth-child(4)"))
  payers = tab.texts(css("table[aria-label=Costs] tbody tr > :first-child"))
  List.filled_by(payers.size, at => "{payers[at]}: {payments[at]}")
}

test "the step and the application say what a share is a share of" {
  tab = open_with(sharing_rent(), :costs)
  expect tab.texts(css(".what small"))
    == List.filled(3, "Once a month: $500.00, a share of $1,500.00")
  expect total(tab) == "$1,500.00" and tab.count(css(".note")) == 0
  expect claimed(tab) == ["Ann: {third_of_rent}", "Cy: {third_of_rent}", "Bo: {third_of_rent}"]
}

test "an outsider's share stays in the draft, and removing them changes no word of the sheets" {
  tab = open_with(sharing_rent(), :meals)
  choose(tab, "Cy", "On their own")
  tab.click("Costs")
  expect total(tab) == "$1,000.00"
  expect tab.texts(css(".footnote li")) == [
    "Rent or mortgage, $500.00 a month paid by Cy, a share of $1,500.00 once a month, doesn’t count, because Cy is in a separate household.",
  ]
  expect claimed(tab) == ["Ann: {third_of_rent}", "Bo: {third_of_rent}"]
  sheets = tab.texts(css(".sheet"))
  expect not sheets.join("").contains("Cy")
  remove_person(tab, "Cy")
  tab.click("Application")
  expect tab.texts(css(".sheet")) == sheets
}

test "Undo brings back every share but that of someone who has since been removed" {
  tab = open_with(sharing_rent(), :costs)
  tab.click(in_card("Bo", "[aria-label='Remove Rent or mortgage']"))
  expect total(tab) == "$0.00"
    and tab.is_visible("Removed: Rent or mortgage, with everyone’s share")
  remove_person(tab, "Bo")
  tab.click("Undo")
  tab.click("Costs")
  expect total(tab) == "$1,000.00"
  expect tab.texts(in_card("Ann", ".note")) == [
    "Someone who shared this bill was removed, so its shares come to $1,000.00 of $1,500.00. Edit it if that has changed who pays what.",
  ]
}
