// What the page tests share: ways to drive the page, and then ways to read it back. The drafts that
// they open are built with rules/samples.tests.
import json
import test_tabs { BrowserTab, css, open_blank_tab }
import ./rules/draft { Draft }
import ./rules/gaps { Step }

// Opens a step in a browser that has this draft saved.
pub fn open_with(draft: Draft, step: Step) -> BrowserTab {
  tab = open_blank_tab()
  tab.store(:local, "draft", json.encode(draft))
  tab.visit("/?step={step.name}")
  tab
}

pub fn add_yourself(tab: BrowserTab, name: Str, age: Str) {
  tab.type("Your full name", name)
  tab.type("Your age", age)
  tab.click("Add")
}

pub fn add_person(tab: BrowserTab, name: Str, age: Str) {
  tab.type("Full name", name)
  tab.type("Age", age)
  tab.click("Add")
}

// The elements of some kind in the card that has this title.
pub fn in_card(title: Str, selector: Str, text: Str? = none) -> Text {
  css("section[aria-label='{title}'] {selector}", text: text)
}

// Picks an answer in a person's card.
pub fn choose(tab: BrowserTab, name: Str, answer: Str) {
  tab.click(in_card(name, ":is(label, button)", text: answer))
}

pub fn correct_age(tab: BrowserTab, name: Str, age: Str) {
  tab.click("People")
  tab.click("Edit {name}")
  tab.type(css(".roster input[inputmode]"), age)
  tab.click("Save")
}

pub fn remove_person(tab: BrowserTab, name: Str) {
  tab.click("People")
  tab.click("Remove {name}")
  tab.click("Remove")
}

// This leaves the tab on the Costs step.
pub fn add_income(tab: BrowserTab, earner: Str, kind: Str, amount: Str, interval: Str) {
  tab.click("Income")
  tab.click("Add income for {earner}")
  tab.type("Kind of income", kind)
  tab.type(css("#amount"), amount)
  tab.click(interval)
  tab.click("Save income")
  tab.click("Costs")
}

pub fn add_cost(tab: BrowserTab, payer: Str, kind: Str, amount: Str, interval: Str) {
  tab.click("Add cost for {payer}")
  tab.type("Kind of cost", kind)
  tab.type(css("#amount"), amount)
  tab.click(interval)
  tab.click("Save cost")
}

// The picture of the house, as a screen reader hears it.
pub fn pictured(tab: BrowserTab) -> Text? { tab.attribute(css(".house"), "aria-label") }

// The monthly total on the Income or the Costs step.
pub fn total(tab: BrowserTab) -> Text { tab.texts(css(".total output")).join("") }

// The income, four deductions and what's left, and then the full award, the 30% and the estimate.
pub fn working(tab: BrowserTab) -> List<Text> { tab.texts(css(".award dd")) }

// A column of one of the application's tables, without its empty cells. The first column is 1.
pub fn cells(tab: BrowserTab, table: Str, column: Int) -> List<Text> {
  tab.texts(css("table[aria-label={table}] tbody tr > :nth-child({column}):not(:empty)"))
}

// The application's total of income, and then of any costs.
pub fn printed_totals(tab: BrowserTab) -> List<Text> { tab.texts(css(".sum strong")) }

pub fn proofs(tab: BrowserTab) -> List<Text> { tab.texts(css(".proofs strong")) }

pub fn proof_hints(tab: BrowserTab) -> List<Text> { tab.texts(css(".proofs li small")) }
