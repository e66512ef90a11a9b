// The home that the tests of split bills start from, and the helpers that they share.
import test_tabs { BrowserTab, css }
import ../helpers { cells, in_card, printed_totals, proofs, working }
import ../rules/bills
import ../rules/draft { Draft }
import ../rules/samples { home, job, rent }

pub const box = "Split evenly among the adults who live here"
pub const whole_bill = "Dollars in one payment, the whole bill"
pub const long_name: Text = "Wolfeschlegelsteinhausenbergerdorff-Featherstonehaugh"
pub const third_of_rent = "$500.00 once a month, a share of $1,500.00"

// Ann, Bo and Cy all buy food together, and have no costs yet.
pub fn housemates() -> Draft {
  var draft = home([("Ann", 30), ("Bo", 31), ("Cy", 40)])
  for id in [1, 2] {
    draft.relate(id, :housemate, 0)
    draft.shop_with(id, 0)
  }

  draft.record(0, :income(job(1, 1600)))
  draft.record(1, :no_income(true))
  draft.record(2, :income(job(2, 900)))
  draft
}

// The housemates, with a rent of $1,500 a month that was split from Ann's form.
pub fn sharing_rent() -> Draft {
  var draft = housemates()
  draft.save_bill(bills.split(rent(1, 0, 1500), draft, 10) else panic("three can share"))
  draft
}

pub fn in_row_of(name: Str, button: Str) -> Text { in_card(name, "[aria-label='{button}']") }

// This leaves the form open.
pub fn enter_bill(tab: BrowserTab, payer: Str, kind: Str, amount: Str, interval: Str) {
  tab.click("Add cost for {payer}")
  tab.type("Kind of cost", kind)
  expect not tab.is_checked(box) and not tab.is_visible(whole_bill)
  tab.click(box)
  tab.type(whole_bill, amount)
  tab.click(interval)
}

pub fn previewed(tab: BrowserTab) -> List<Text> { tab.texts(css(".shares li")) }

// Each row's payer and payment. This leaves the tab on the Application step.
pub fn claimed(tab: BrowserTab) -> List<Text> {
  tab.click("Application")
  (payers, payments) = (cells(tab, "Costs", 1), cells(tab, "Costs", 4))
  expect payers.size == payments.size
  List.filled_by(payers.size, at => "{payers[at]}: {payments[at]}")
}

// The costs' total, the estimate and the number of proofs, from the Application step.
pub fn outcome(tab: BrowserTab) -> (Text, Text, Int) {
  tab.click("Application")
  (printed_totals(tab)[1..].join(""), working(tab)[8], proofs(tab).size)
}
