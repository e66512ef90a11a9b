// The notes on a bill whose sharers have changed since it was split.
import test_tabs { BrowserTab, css }
import ../helpers { add_person, choose, correct_age, in_card, open_with, remove_person }
import ../rules/draft { Draft }
import ../rules/gaps { Step }
import ../rules/households { own_household }
import ../rules/person { Person }
import ../rules/samples { Event, Stage, completed, generated, rent }
import ./housemates { claimed, enter_bill, housemates, in_row_of, long_name, outcome, sharing_rent }

with test_tabs

fn add_di(tab: BrowserTab) {
  tab.click("People")
  add_person(tab, "Di", "50")
  tab.click("Family")
  tab.type("Di is your…", "Friend or housemate")
  tab.click("Meals")
  choose(tab, "Di", "On their own")
}

// The notes on the Costs step, and then those on the Application step, where this leaves the tab.
fn notes_by_step(tab: BrowserTab) -> (List<Text>, List<Text>) {
  tab.click("Costs")
  on_costs = tab.texts(css(".note"))
  tab.click("Application")
  (on_costs, tab.texts(css(".note")))
}

// The notes that both steps have while this adult has no share of the housemates' rent.
fn has_no_rent(name: Str) -> (List<Text>, List<Text>) {
  note = "{name} has no share of the bill for rent or mortgage, $1,500.00 once a month. Saving it again splits it among everyone."
  (List.filled(3, note), ["{note} You can edit it on the Costs step."])
}

// Who is named in each of the notes that are about a missing share.
fn named_in(sentences: [Text], draft: Draft) -> List<List<Text>> {
  names = draft.people.map(person => person.name)
  sentences.filter(it => it.contains("no share")).map(it => names.filter(name => it.contains(name)))
}

test "a new housemate is said to have no share, on screen only, until the bill is saved again" {
  set_time_limit(120s)
  tab = open_with(sharing_rent(), :application)
  sheets = tab.texts(css(".sheet"))
  add_di(tab)
  expect notes_by_step(tab) == has_no_rent("Di")
  expect tab.texts(css(".sheet")) == sheets and outcome(tab).1 == "$380.00"
  tab.set_printing(true)
  expect tab.is_visible("Household of 3") and not tab.screen().contains("Di")
  tab.set_printing(false)
  tab.click("Costs")
  tab.click(in_row_of("Bo", "Edit Rent or mortgage"))
  tab.click("Save cost")
  expect notes_by_step(tab) == ([], [])
  expect claimed(tab) == ["Ann", "Cy", "Bo"].map(name => "{name}: $375.00 once a month")
  expect outcome(tab).1 == "$267.00"
}

test "the notes go with the new housemate, and name a child who's corrected to 18" {
  set_time_limit(120s)
  tab = open_with(sharing_rent(), :people)
  add_di(tab)
  remove_person(tab, "Di")
  expect notes_by_step(tab) == ([], []) and outcome(tab).1 == "$380.00"
  tab.click("People")
  add_person(tab, "Kit", "17")
  tab.click("Nights")
  choose(tab, "Kit", "Every night")
  tab.click("Family")
  tab.type("Kit is your…", "Child or stepchild")
  choose(tab, "Kit", "Nobody else")
  tab.click("Income")
  choose(tab, "Kit", "Yes")
  expect notes_by_step(tab) == ([], []) and tab.is_visible("Household of 4")
  correct_age(tab, "Kit", "18")
  tab.click("Meals")
  choose(tab, "Kit", "On their own")
  tab.click("Income")
  tab.click("Kit has no income")
  expect notes_by_step(tab) == has_no_rent("Kit")
}

test "each bill's note names all who are missing from it, and outlasts an Undo" {
  var draft = sharing_rent()
  draft.add(Person { id: 3, name: "Di", age: 50, shops_alone: true })
  tab = open_with(completed(draft), :costs)
  enter_bill(tab, "Ann", "Utilities", "80", "Every week")
  tab.click("Save cost")
  tab.click(in_row_of("Ann", "Remove Rent or mortgage"))
  tab.click("Undo")
  tab.click("People")
  add_person(tab, "Ed", "25")
  tab.click("Family")
  tab.type("Ed is your…", "Friend or housemate")
  tab.click("Meals")
  choose(tab, "Ed", "On their own")
  expect notes_by_step(tab).1.map(note => note.cut_text(" Saving").0.text()) == [
    "Ed has no share of the bill for utilities, $80.00 every week.",
    "Di and Ed have no share of the bill for rent or mortgage, $1,500.00 once a month.",
  ]
}

test "a share has both notes once one housemate has gone and another has come" {
  set_time_limit(120s)
  tab = open_with(sharing_rent(), :people)
  remove_person(tab, "Cy")
  add_di(tab)
  too_little = "Someone who shared this bill was removed, so its shares come to $1,000.00 of $1,500.00. Edit it if that has changed who pays what."
  (on_costs, on_application) = has_no_rent("Di")
  rows = ["Ann", "Bo"].map(name => "{name}: $500.00 once a month")
  expect notes_by_step(tab).1 == on_application
  expect claimed(tab) == rows and outcome(tab).1 == "$334.00"
  tab.click("Costs")
  expect tab.texts(in_card("Ann", ".note")) == [too_little, on_costs[0]]
  tab.click(in_row_of("Ann", "Edit Rent or mortgage"))
  tab.click("Save cost")
  expect notes_by_step(tab) == ([], [])
  expect claimed(tab) == rows and outcome(tab).1 == "$334.00"
}

test "a rent that isn't split gets no note" {
  var draft = housemates()
  draft.save_cost(rent(1, 0, 1500))
  tab = open_with(draft, :people)
  add_di(tab)
  expect notes_by_step(tab) == ([], []) and outcome(tab).1 == "$380.00"
}

test "whoever has come, gone or aged, both steps name each adult who's missing from a claimed bill" (
  stages: [Stage; 6],
  corrected: [Stage; 3],
  events: List<Event>,
) {
  set_time_limit(240s)
  var history: List<Event> = [
    :splits(0, 0, :rent, 1500, :monthly), :splits(1, 1, :utilities, 90, :weekly),
  ]
  for id, stage in corrected { history.push(:aged(id + 1, stage)) }

  // Generated incomes often share an id, which the page's random ones don't.
  draft = completed(generated(stages, history + events.filter(it => it is not :earns(_, _))))
  var on_costs = List<List<Text>>(), missing_by_bill = Map<Int, List<Text>>()
  for cost in draft.costs {
    if cost.share_of is none or not cost.counts_for(own_household(draft)) { continue }
    payers = draft.bill(cost.bill_id()).parts.map(part => part.payer)
    missing = draft.people.filter(it => it.age > 17 and not payers.has(it.id)).map(it => it.name)
    if missing.is_empty() { continue }
    on_costs.push(missing)
    missing_by_bill[cost.bill_id()] = missing
  }

  shown = notes_by_step(open_with(draft, :costs))
  expect named_in(shown.0, draft).sorted() == on_costs.sorted()
  expect named_in(shown.1, draft).sorted() == missing_by_bill.values().sorted()
}

test "a note that names forty newcomers fits a small phone" {
  set_time_limit(120s)
  unbroken = long_name.replace("-", "")
  var draft = sharing_rent()
  for id in 3..43 {
    draft.add(Person { id, name: if id == 3 { unbroken } else { "Lodger{id}" }, age: 30 })
  }

  tab = open_with(completed(draft), each(Step.costs, Step.application))
  tab.resize(320, 700)
  expect tab.texts(css(".note"))[0].contains("Lodger9 and {unbroken} have no share")
  expect not tab.overflows_horizontally(css("html"))
}
