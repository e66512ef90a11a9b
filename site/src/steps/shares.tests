import test_tabs { BrowserTab, css, open_tab }
import ../helpers {
  add_person, cells, choose, correct_age, in_card, open_with, printed_totals, proofs, remove_person,
  total, working,
}
import ../rules/bills
import ../rules/costs { Whole }
import ../rules/draft { Draft }
import ../rules/example
import ../rules/gaps { Step }
import ../rules/households { own_household }
import ../rules/person { Person }
import ../rules/samples { Event, Stage, completed, generated, home, job, nights, rent, share }

with test_tabs

const box = "Split evenly among the adults who live here"
const whole_bill = "Dollars in one payment, the whole bill"
const long_name: Text = "Wolfeschlegelsteinhausenbergerdorff-Featherstonehaugh"
const third_of_rent = "$500.00 once a month, a share of $1,500.00"

fn housemates() -> Draft {
  var draft = home([("Ann", 30), ("Bo", 31), ("Cy", 40)])
  for id in [1, 2] {
    draft.relate(id, :housemate, 0)
    draft.shop_with(id, 0)
  }

  draft.record(0, :income(job(1, 1600)))
  draft.record(1, :no_income(true))
  draft.record(2, :income(job(2, 900)))
  draft
}

fn sharing_rent() -> Draft {
  var draft = housemates()
  draft.save_bill(bills.split(rent(1, 0, 1500), draft, 10) else panic("three can share"))
  draft
}

// Each row's payer and payment. This leaves the tab on the Application step.
fn claimed(tab: BrowserTab) -> List<Text> {
  tab.click("Application")
  (payers, payments) = (cells(tab, "Costs", 1), cells(tab, "Costs", 4))
  expect payers.size == payments.size
  List.filled_by(payers.size, at => "{payers[at]}: {payments[at]}")
}

// The costs' total, the estimate and the number of proofs, from the Application step.
fn outcome(tab: BrowserTab) -> (Text, Text, Int) {
  tab.click("Application")
  (printed_totals(tab)[1..].join(""), working(tab)[8], proofs(tab).size)
}

fn in_row_of(name: Str, button: Str) -> Text { in_card(name, "[aria-label='{button}']") }

// This leaves the form open.
fn enter_bill(tab: BrowserTab, payer: Str, kind: Str, amount: Str, interval: Str) {
  tab.click("Add cost for {payer}")
  tab.type("Kind of cost", kind)
  expect not tab.is_checked(box) and not tab.is_visible(whole_bill)
  tab.click(box)
  tab.type(whole_bill, amount)
  tab.click(interval)
}

fn previewed(tab: BrowserTab) -> List<Text> { tab.texts(css(".shares li")) }

test "the step and the application say what a share is a share of" {
  tab = open_with(sharing_rent(), :costs)
  expect tab.texts(css(".what small"))
    == List.filled(3, "Once a month: $500.00, a share of $1,500.00")
  expect total(tab) == "$1,500.00" and tab.count(css(".note")) == 0
  expect claimed(tab) == ["Ann: {third_of_rent}", "Cy: {third_of_rent}", "Bo: {third_of_rent}"]
}

test "an outsider's share stays in the draft, and can't be worked out from the sheets" {
  tab = open_with(sharing_rent(), :meals)
  choose(tab, "Cy", "On their own")
  tab.click("Costs")
  expect total(tab) == "$1,000.00"
  expect tab.texts(css(".footnote li")) == [
    "Rent or mortgage, $500.00 a month paid by Cy, a share of $1,500.00 once a month, doesn’t count, because Cy is in a separate household.",
  ]
  expect tab.texts(in_card("Ann", ".what small")) == ["Once a month: $500.00, a share of $1,500.00"]
  expect claimed(tab) == ["Ann: $500.00 once a month", "Bo: $500.00 once a month"]
  sheets = tab.texts(css(".sheet"))
  expect not sheets.join("").contains("Cy")
  tab.click("Meals")
  choose(tab, "Cy", "With you and Bo")
  expect claimed(tab) == ["Ann: {third_of_rent}", "Cy: {third_of_rent}", "Bo: {third_of_rent}"]
  remove_person(tab, "Cy")
  tab.click("Application")
  expect tab.texts(css(".sheet")) == sheets
}

test "a share stops counting while its payer is under 18, and the whole bill is left off" {
  set_time_limit(120s)
  tab = open_with(sharing_rent(), :people)
  correct_age(tab, "Bo", "17")
  tab.click("Nights")
  choose(tab, "Bo", "Every night")
  tab.click("Family")
  choose(tab, "Bo", "Nobody else")
  choose(tab, "Bo", "I do")
  tab.click("Income")
  choose(tab, "Bo", "Yes")
  tab.click("Costs")
  expect tab.texts(css(".footnote li")) == [
    "Rent or mortgage, $500.00 a month paid by Bo, a share of $1,500.00 once a month, doesn’t count, because Bo is under 18.",
  ]
  expect claimed(tab) == ["Ann: $500.00 once a month", "Cy: $500.00 once a month"]
  expect outcome(tab) == ("$1,000.00", "$230.00", 7)
  correct_age(tab, "Bo", "31")
  expect claimed(tab) == ["Ann: {third_of_rent}", "Cy: {third_of_rent}", "Bo: {third_of_rent}"]
  expect outcome(tab) == ("$1,500.00", "$380.00", 7)
}

test "Undo brings back every share but that of someone who has since been removed" {
  tab = open_with(sharing_rent(), :costs)
  tab.click(in_row_of("Bo", "Remove Rent or mortgage"))
  expect total(tab) == "$0.00"
    and tab.is_visible("Removed: Rent or mortgage, with everyone’s share")
  remove_person(tab, "Bo")
  tab.click("Undo")
  tab.click("Costs")
  expect total(tab) == "$1,000.00"
  expect tab.texts(in_card("Ann", ".note")) == [
    "Someone who shared this bill was removed, so its shares come to $1,000.00 of $1,500.00. Edit it if that has changed who pays what.",
  ]
}

test "a rent that's split from Ann's form gives each of three adults a share and a proof" {
  tab = open_with(housemates(), :costs)
  expect outcome(tab) == ("", "$200.00", 4)
  tab.click("Costs")
  enter_bill(tab, "Ann", "Rent or mortgage", "1,500", "Once a month")
  expect previewed(tab) == ["Ann $500.00", "Cy $500.00", "Bo $500.00"]
  tab.click("Save cost")
  for _ in 0..2 {
    expect claimed(tab) == ["Ann: {third_of_rent}", "Cy: {third_of_rent}", "Bo: {third_of_rent}"]
    expect outcome(tab) == ("$1,500.00", "$380.00", 7)
    expect working(tab)[4] == "$600.00"
    tab.reload()
  }
}

test "editing Cy's share opens the whole bill, and saving it gives the applicant the odd cent" {
  tab = open_with(sharing_rent(), :costs)
  tab.click(in_row_of("Cy", "Edit Rent or mortgage"))
  expect tab.value(whole_bill) == "1500.00" and tab.is_checked(box)
  tab.type(whole_bill, "1,000")
  expect previewed(tab) == ["Ann $333.34", "Cy $333.33", "Bo $333.33"]
  tab.click("Save cost")
  expect claimed(tab) == [
    "Ann: $333.34 once a month, a share of $1,000.00",
    "Cy: $333.33 once a month, a share of $1,000.00",
    "Bo: $333.33 once a month, a share of $1,000.00",
  ]
  expect outcome(tab) == ("$1,000.00", "$230.00", 7)
}

test "saved with the box unticked, a bill becomes one person's cost" {
  tab = open_with(sharing_rent(), :costs)
  tab.click(in_row_of("Ann", "Edit Rent or mortgage"))
  tab.click(box)
  tab.type("Dollars in one payment, only Ann’s own share", "1,200")
  expect previewed(tab).is_empty()
  tab.click("Save cost")
  expect claimed(tab) == ["Ann: $1,200.00 once a month"]
  expect outcome(tab) == ("$1,200.00", "$290.00", 5)
}

test "removing one share removes its bill and no other, and one Undo brings it back" {
  tab = open_with(sharing_rent(), :costs)
  enter_bill(tab, "Bo", "Utilities", "200", "Every three months")
  tab.click("Save cost")
  for (name, paid, monthly) in [
    ("Ann", "$66.67", "$22.22"), ("Bo", "$66.66", "$22.22"), ("Cy", "$66.67", "$22.22"),
  ] {
    expect tab.texts(in_card(name, ".what small"))[1]
      == "Every three months: {paid} × 4 payments ÷ 12, a share of $200.00"
    expect tab.texts(in_card(name, ".monthly strong")) == ["$500.00", monthly]
  }

  expect total(tab) == "$1,566.66"
  tab.click(in_row_of("Bo", "Remove Rent or mortgage"))
  expect tab.texts(css(".what strong")) == List.filled(3, "Utilities") and total(tab) == "$66.66"
  tab.click("Undo")
  expect total(tab) == "$1,566.66"
}

// Saves a bill again from this person's form, with a new amount.
fn correct_bill(tab: BrowserTab, name: Str, title: Str, amount: Str) {
  tab.click("Costs")
  tab.click(in_row_of(name, "Edit {title}"))
  tab.type(whole_bill, amount)
  tab.click("Save cost")
}

test "raising split utilities doesn't lower the estimate, whichever form they're edited from" {
  tab = open_with(sharing_rent(), :costs)
  enter_bill(tab, "Bo", "Utilities", "149.96", "Every three months")
  tab.click("Save cost")
  for (amount, ann, cy, bo, costs, estimate) in [
    ("149.96", "49.99", "49.99", "49.98", "$1,549.98", "$394.00"),
    ("149.97", "49.99", "49.99", "49.99", "$1,549.98", "$394.00"),
    ("200.00", "66.67", "66.67", "66.66", "$1,566.66", "$400.00"),
  ] {
    if amount != "149.96" { correct_bill(tab, "Cy", "Utilities", amount) }
    expect outcome(tab) == (costs, estimate, 10)
    paid = "every three months, a share of ${amount}"
    expect claimed(tab).filter(row => row.ends_with(paid))
      == ["Ann: ${ann} {paid}", "Cy: ${cy} {paid}", "Bo: ${bo} {paid}"]
  }
}

test "the household's adults get the odd cents before an older housemate does" {
  var draft = housemates()
  draft.shop_alone(2)
  tab = open_with(draft, :costs)
  enter_bill(tab, "Bo", "Rent or mortgage", "560.75", "Every two weeks")
  expect previewed(tab) == ["Ann $186.92", "Bo $186.92", "Cy $186.91"]
  tab.click("Save cost")
  for _ in 0..2 {
    expect claimed(tab) == ["Ann: $186.92 every two weeks", "Bo: $186.92 every two weeks"]
    expect outcome(tab) == ("$809.98", "$276.00", 5)
    correct_bill(tab, "Bo", "Rent or mortgage", "560.76")
  }
}

test "a new rent that's split from Cy's form gives the applicant the odd cent" {
  tab = open_with(housemates(), :costs)
  enter_bill(tab, "Cy", "Rent or mortgage", "1,000", "Once a month")
  tab.click("Save cost")
  expect tab.texts(css(".monthly strong")) == ["$333.34", "$333.33", "$333.33"]
  expect claimed(tab)[0].starts_with("Ann: $333.34") and outcome(tab).1 == "$230.00"
}

test "each share of a yearly bill is rounded to a month by itself" {
  tab = open_with(housemates(), :costs)
  enter_bill(tab, "Ann", "Utilities", "1,000", "Once a year")
  tab.click("Save cost")
  expect tab.texts(css(".monthly strong")) == List.filled(3, "$27.78") and total(tab) == "$83.34"
  paid = "once a year, a share of $1,000.00"
  expect claimed(tab) == ["Ann: $333.34 {paid}", "Cy: $333.33 {paid}", "Bo: $333.33 {paid}"]
  expect cells(tab, "Costs", 5) == List.filled(3, "$27.78")
  expect outcome(tab) == ("$83.34", "$200.00", 7)
}

test "a bill whose odd cents all went to one payer keeps its shares until it's saved again" {
  var draft = housemates()
  whole = Whole { bill_id: 1, amount: 200 }
  parts = [share(10, 1, 66.68, whole), share(11, 0, 66.66, whole), share(12, 2, 66.66, whole)]
  draft.save_bill(bills.find(parts, 1))
  tab = open_with(draft, :costs)
  tab.click(in_row_of("Ann", "Remove Rent or mortgage"))
  tab.click("Undo")
  tab.reload()
  expect tab.texts(css(".monthly strong")) == ["$66.66", "$66.66", "$66.68"]
  correct_bill(tab, "Bo", "Rent or mortgage", "200")
  expect tab.texts(css(".monthly strong")) == ["$66.67", "$66.67", "$66.66"]
}

test "a bill that can't give everyone a cent is refused" {
  tab = open_with(housemates(), :costs)
  before = tab.stored(:local, "draft")
  enter_bill(tab, "Ann", "Utilities", "0.02", "Once a month")
  tab.click("Save cost")
  expect tab.texts(css("dialog .danger"))
    == ["That’s too small to give each of the 3 adults a cent. Enter at least $0.03."]
  expect tab.stored(:local, "draft") == before and previewed(tab).is_empty()
  tab.type(whole_bill, "0.03")
  tab.click("Save cost")
  expect tab.texts(css(".monthly strong")) == ["$0.01", "$0.01", "$0.01"]
}

test "a couple's shares are at the bill's interval, and their teenager has none" {
  var draft = home([("Ann", 30), ("Bo", 31), ("Kit", 17)])
  draft.relate(1, :partner, 0)
  draft.relate(2, :child, 0)
  draft.shop_with(1, 0)
  draft.record(0, :income(job(1, 2400)))
  draft.record(1, :no_income(true))
  draft.update(2, kit => (kit.nights, kit.is_in_school) = (nights(14), true))
  tab = open_with(draft, :costs)
  enter_bill(tab, "Ann", "Rent or mortgage", "600", "Every two weeks")
  expect previewed(tab) == ["Ann $300.00", "Bo $300.00"]
  tab.click("Save cost")
  expect tab.texts(css(".monthly strong")) == ["$650.00", "$650.00"]
  paid = "$300.00 every two weeks, a share of $600.00"
  expect claimed(tab) == ["Ann: {paid}", "Bo: {paid}"] and outcome(tab).1 == "$356.00"
  tab.click("Costs")
  tab.click(in_row_of("Ann", "Edit Rent or mortgage"))
  tab.click("Twice a month")
  tab.click("Save cost")
  expect tab.texts(css(".monthly strong")) == ["$600.00", "$600.00"] and outcome(tab).1 == "$326.00"
}

test "the box is offered once there's a second adult, and never for child care" {
  var draft = home([("Ann", 30), ("Kit", 5)])
  draft.relate(1, :child, 0)
  draft.record(1, :nights(nights(14)))
  draft.record(0, :no_income(true))
  tab = open_with(draft, :costs)
  tab.click("Add cost for Ann")
  expect not tab.is_visible(box)
  tab.click("Cancel")
  tab.click("People")
  add_person(tab, "Bo", "31")
  tab.click("Family")
  tab.type("Bo is your…", "Spouse or partner")
  tab.click("Meals")
  choose(tab, "Bo", "With you")
  tab.click("Income")
  tab.click("Bo has no income")
  tab.click("Costs")
  enter_bill(tab, "Ann", "Rent or mortgage", "100", "Once a month")
  for (kind, is_offered) in [
    ("Rent or mortgage", true), ("Utilities", true), ("Child care", false),
  ] {
    tab.type("Kind of cost", kind)
    expect tab.is_visible(box) == is_offered and tab.is_visible(whole_bill) == is_offered
  }

  // The box was ticked before the kind was changed.
  tab.click("Save cost")
  expect claimed(tab) == ["Ann: $100.00 once a month"]
}

test "a cost of one's own can be split later, with adults of other households too" {
  tab = open_with(example.draft(), :costs)
  tab.click("Edit Rent or mortgage")
  tab.click(box)
  expect previewed(tab)
    == ["Dana", "Ruth", "Luis", "Nia", "Marcus", "Priya"].map(name => "{name} $300.00")
  tab.click("Save cost")
  expect total(tab) == "$1,460.00" and tab.count(css(".footnote li")) == 3
  tab.click(in_row_of("Nia Okafor", "Edit Rent or mortgage"))
  tab.click(box)
  tab.click("Save cost")
  expect claimed(tab) == ["Luis Ortega: $60.00 every week", "Nia Okafor: $1,800.00 once a month"]
}

test "a bill that has lost a share is split afresh only when it's saved again" {
  var draft = sharing_rent()
  draft.remove(2)
  tab = open_with(draft, :costs)
  expect total(tab) == "$1,000.00" and tab.count(css(".note")) == 2
  tab.click(in_row_of("Bo", "Edit Rent or mortgage"))
  expect previewed(tab) == ["Ann $750.00", "Bo $750.00"]
  tab.click("Save cost")
  expect total(tab) == "$1,500.00" and tab.count(css(".note")) == 0
}

fn add_di(tab: BrowserTab) {
  tab.click("People")
  add_person(tab, "Di", "50")
  tab.click("Family")
  tab.type("Di is your…", "Friend or housemate")
  tab.click("Meals")
  choose(tab, "Di", "On their own")
}

// The notes on the Costs step, and then those on the Application step, where this leaves the tab.
fn notes_by_step(tab: BrowserTab) -> (List<Text>, List<Text>) {
  tab.click("Costs")
  on_costs = tab.texts(css(".note"))
  tab.click("Application")
  (on_costs, tab.texts(css(".note")))
}

// The notes that both steps have while this adult has no share of the housemates' rent.
fn has_no_rent(name: Str) -> (List<Text>, List<Text>) {
  note = "{name} has no share of the bill for rent or mortgage, $1,500.00 once a month. Saving it again splits it among everyone."
  (List.filled(3, note), ["{note} You can edit it on the Costs step."])
}

test "a new housemate is said to have no share, on screen only, until the bill is saved again" {
  set_time_limit(120s)
  tab = open_with(sharing_rent(), :application)
  sheets = tab.texts(css(".sheet"))
  add_di(tab)
  expect notes_by_step(tab) == has_no_rent("Di")
  expect tab.texts(css(".sheet")) == sheets and outcome(tab).1 == "$380.00"
  tab.set_printing(true)
  expect tab.is_visible("Household of 3") and not tab.screen().contains("Di")
  tab.set_printing(false)
  tab.click("Costs")
  tab.click(in_row_of("Bo", "Edit Rent or mortgage"))
  tab.click("Save cost")
  expect notes_by_step(tab) == ([], [])
  expect claimed(tab) == ["Ann", "Cy", "Bo"].map(name => "{name}: $375.00 once a month")
  expect outcome(tab).1 == "$267.00"
}

test "the notes go with the new housemate, and name a child who's corrected to 18" {
  set_time_limit(120s)
  tab = open_with(sharing_rent(), :people)
  add_di(tab)
  remove_person(tab, "Di")
  expect notes_by_step(tab) == ([], []) and outcome(tab).1 == "$380.00"
  tab.click("People")
  add_person(tab, "Kit", "17")
  tab.click("Nights")
  choose(tab, "Kit", "Every night")
  tab.click("Family")
  tab.type("Kit is your…", "Child or stepchild")
  choose(tab, "Kit", "Nobody else")
  tab.click("Income")
  choose(tab, "Kit", "Yes")
  expect notes_by_step(tab) == ([], []) and tab.is_visible("Household of 4")
  correct_age(tab, "Kit", "18")
  tab.click("Meals")
  choose(tab, "Kit", "On their own")
  tab.click("Income")
  tab.click("Kit has no income")
  expect notes_by_step(tab) == has_no_rent("Kit")
}

test "each bill's note names all who are missing from it, and outlasts an Undo" {
  var draft = sharing_rent()
  draft.add(Person { id: 3, name: "Di", age: 50, shops_alone: true })
  tab = open_with(completed(draft), :costs)
  enter_bill(tab, "Ann", "Utilities", "80", "Every week")
  tab.click("Save cost")
  tab.click(in_row_of("Ann", "Remove Rent or mortgage"))
  tab.click("Undo")
  tab.click("People")
  add_person(tab, "Ed", "25")
  tab.click("Family")
  tab.type("Ed is your…", "Friend or housemate")
  tab.click("Meals")
  choose(tab, "Ed", "On their own")
  expect notes_by_step(tab).1.map(note => note.cut_text(" Saving").0.text()) == [
    "Ed has no share of the bill for utilities, $80.00 every week.",
    "Di and Ed have no share of the bill for rent or mortgage, $1,500.00 once a month.",
  ]
}

test "a share has both notes once one housemate has gone and another has come" {
  set_time_limit(120s)
  tab = open_with(sharing_rent(), :people)
  remove_person(tab, "Cy")
  add_di(tab)
  too_little = "Someone who shared this bill was removed, so its shares come to $1,000.00 of $1,500.00. Edit it if that has changed who pays what."
  (on_costs, on_application) = has_no_rent("Di")
  rows = ["Ann", "Bo"].map(name => "{name}: $500.00 once a month")
  expect notes_by_step(tab).1 == on_application
  expect claimed(tab) == rows and outcome(tab).1 == "$334.00"
  tab.click("Costs")
  expect tab.texts(in_card("Ann", ".note")) == [too_little, on_costs[0]]
  tab.click(in_row_of("Ann", "Edit Rent or mortgage"))
  tab.click("Save cost")
  expect notes_by_step(tab) == ([], [])
  expect claimed(tab) == rows and outcome(tab).1 == "$334.00"
}

test "a rent that isn't split gets no note" {
  var draft = housemates()
  draft.save_cost(rent(1, 0, 1500))
  tab = open_with(draft, :people)
  add_di(tab)
  expect notes_by_step(tab) == ([], []) and outcome(tab).1 == "$380.00"
}

// Who is named in each of the notes that are about a missing share.
fn named_in(sentences: [Text], draft: Draft) -> List<List<Text>> {
  names = draft.people.map(person => person.name)
  sentences.filter(it => it.contains("no share")).map(it => names.filter(name => it.contains(name)))
}

test "whoever has come, gone or aged, both steps name each adult who's missing from a claimed bill" (
  stages: [Stage; 6],
  corrected: [Stage; 3],
  events: List<Event>,
) {
  set_time_limit(240s)
  var history: List<Event> = [
    :splits(0, 0, :rent, 1500, :monthly), :splits(1, 1, :utilities, 90, :weekly),
  ]
  for id, stage in corrected { history.push(:aged(id + 1, stage)) }

  // Generated incomes often share an id, which the page's random ones don't.
  draft = completed(generated(stages, history + events.filter(it => it is not :earns(_, _))))
  var on_costs = List<List<Text>>(), missing_by_bill = Map<Int, List<Text>>()
  for cost in draft.costs {
    if cost.share_of is none or not cost.counts_for(own_household(draft)) { continue }
    payers = draft.bill(cost.bill_id()).parts.map(part => part.payer)
    missing = draft.people.filter(it => it.age > 17 and not payers.has(it.id)).map(it => it.name)
    if missing.is_empty() { continue }
    on_costs.push(missing)
    missing_by_bill[cost.bill_id()] = missing
  }

  shown = notes_by_step(open_with(draft, :costs))
  expect named_in(shown.0, draft).sorted() == on_costs.sorted()
  expect named_in(shown.1, draft).sorted() == missing_by_bill.values().sorted()
}

test "the last adult's share doesn't become the whole bill until the box is unticked" {
  var draft = sharing_rent()
  for id in [1, 2] { draft.remove(id) }
  tab = open_with(draft, :costs)
  tab.click("Edit Rent or mortgage")
  tab.click("Save cost")
  expect tab.texts(css("dialog .danger"))
    == ["This bill can no longer be split. Untick the box, and enter only Ann’s own share."]
  expect total(tab) == "$500.00"
  tab.click(box)
  expect tab.is_visible(box) and not tab.is_checked(box)
  tab.click("Save cost")
  expect claimed(tab) == ["Ann: $1,500.00 once a month"]
}

test "an open form follows the adults that another tab leaves" {
  tab = open_with(housemates(), :costs)
  enter_bill(tab, "Bo", "Utilities", "90", "Once a month")
  other = open_tab("/?step=people")
  remove_person(other, "Cy")
  expect previewed(tab) == ["Ann $45.00", "Bo $45.00"]
  correct_age(other, "Bo", "17")
  before = tab.stored(:local, "draft")
  tab.click("Save cost")
  expect tab.has_text(css("dialog .danger"), "This bill can no longer be split.")
  expect tab.stored(:local, "draft") == before
}

test "when two tabs edit one bill, the last to save wins, and the bill is counted once" {
  first = open_with(sharing_rent(), :costs)
  second = open_tab("/?step=costs")
  first.click(in_row_of("Ann", "Edit Rent or mortgage"))
  first.type(whole_bill, "900")
  second.click(in_row_of("Bo", "Edit Rent or mortgage"))
  second.click(box)
  is_split_last = each(true, false)
  for tab in if is_split_last { [second, first] } else { [first, second] } {
    tab.click("Save cost")
  }

  for tab in [first, second] {
    expect tab.texts(css(".monthly strong")).join(" ")
      == if is_split_last { "$300.00 $300.00 $300.00" } else { "$1,500.00" }
  }
}

test "the box keeps the focus as it's ticked and unticked" {
  tab = open_with(housemates(), :costs)
  tab.click("Add cost for Ann")
  for is_ticked in [true, false] {
    tab.press_in(box, "space")
    expect tab.is_checked(box) == is_ticked and tab.is_focused(box)
  }
}

test "ticking the box is a change that Back asks about" {
  tab = open_with(housemates(), :income)
  tab.click("Costs")
  tab.click("Add cost for Ann")
  tab.click(box)
  tab.back()
  tab.click("Stay and finish")
  expect tab.is_checked(box)
}

test "the largest bill is split among forty adults to the cent, and fits a small phone" {
  set_time_limit(120s)
  var draft = housemates()
  for id in 3..40 {
    name = if id == 3 { long_name } else { "Lodger{id}" }
    draft.add(Person { id, name, age: 30, basket: 0, has_no_income: true })
    draft.relate(id, :housemate, 0)
  }

  tab = open_with(draft, :costs)
  tab.resize(320, 700)
  enter_bill(tab, "Ann", "Rent or mortgage", "9,999,999.99", "Once a month")
  expect previewed(tab)[..39].all(it => it.ends_with(" $250,000.00"))
  expect previewed(tab)[39..] == ["{long_name} $249,999.99"]
  expect not tab.overflows_horizontally(css("dialog"))
  tab.click("Save cost")
  expect total(tab) == "$9,999,999.99" and not tab.overflows_horizontally(css("html"))
  rows = claimed(tab)
  expect rows.size == 40 and rows[0] == "Ann: $250,000.00 once a month, a share of $9,999,999.99"
  expect not tab.overflows_horizontally(css("html"))
}

test "a note that names forty newcomers fits a small phone" {
  set_time_limit(120s)
  unbroken = long_name.replace("-", "")
  var draft = sharing_rent()
  for id in 3..43 {
    draft.add(Person { id, name: if id == 3 { unbroken } else { "Lodger{id}" }, age: 30 })
  }

  tab = open_with(completed(draft), each(Step.costs, Step.application))
  tab.resize(320, 700)
  expect tab.texts(css(".note"))[0].contains("Lodger9 and {unbroken} have no share")
  expect not tab.overflows_horizontally(css("html"))
}
