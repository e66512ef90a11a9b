import test_tabs { BrowserTab, css, open_tab }
import ./helpers {
  add_cost, add_income, add_person, choose, correct_age, open_with, printed_totals, proof_hints,
  proofs, remove_person, working,
}
import ./rules/costs { Cost }
import ./rules/example
import ./rules/gaps { Step }
import ./rules/pay { Amount, Interval }
import ./rules/samples { home, job, nights }

with test_tabs

const caveat = "This is an estimate. The office decides, and you can apply either way."
const too_high = "After costs, your income looks too high for an award."

// What both steps say. This leaves the tab on the Application step.
fn announced(tab: BrowserTab) -> Text {
  tab.click("Costs")
  on_costs = tab.texts(css(".award"))
  tab.click("Application")
  expect tab.texts(css(".award")) == on_costs and tab.is_visible(caveat)
  tab.texts(css(".award h2")).join("")
}

fn about(dollars: Int) -> Text { "You may get about ${dollars} a month." }

fn notes_in_working(tab: BrowserTab) -> List<Text> { tab.texts(css(".award small")) }

fn correct(tab: BrowserTab, step: Step, title: Str, amount: Str, interval: Str) {
  tab.click(step.label)
  tab.click("Edit {title}")
  tab.type(css("#amount"), amount)
  tab.click(interval)
  tab.press_in(css("#amount"), "enter")
}

test "the example may get $289, and each line of the working is shown" {
  tab = open_tab("/")
  tab.click("Try it with this family")
  expect announced(tab) == about(289)
  expect tab.texts(css(".award dt span")) == [
    "Income each month",
    "Less 20% of the $3,750.00 from jobs and self-employment",
    "Less a standard amount for every household",
    "Less child care",
    "Less housing",
    "Income that’s left",
    "Full award for a household of 5",
    "Less 30% of the income that’s left",
    "Estimate",
  ]
  expect working(tab).join(" ")
    == "$4,390.00 $750.00 $200.00 $260.00 $210.00 $2,970.00 $1,180.00 $891.00 $289.00"
  expect notes_in_working(tab)[..2] == [
    "There’s no income limit, since a member is 60 or older.",
    "Rent, mortgage and utilities come to $1,800.00, which is $210.00 more than half of the income that’s left so far ($1,590.00).",
  ]
}

test "the estimate isn't printed from either step" {
  set_time_limit(120s)
  tab = open_with(example.draft(), each(Step.costs, Step.application))
  words = ["$289", "estimate", "$2,970.00"]
  for word in words { expect tab.screen().contains(word) }
  tab.set_printing(true)
  for word in words { expect not tab.screen().contains(word) }
}

test "Sofia's care counts once she stays every night, without being entered again" {
  tab = open_with(example.draft(), :nights)
  choose(tab, "Sofia Ortega", "Every night")
  expect announced(tab) == about(587)
  expect working(tab)[4] == "$296.66"
    and printed_totals(tab)[1] == "$2,233.33"
    and proofs(tab).size == 9
}

test "without Ruth the example is over the limit, and can still be printed" {
  tab = open_with(example.draft(), :meals)
  choose(tab, "Ruth Okafor", "On their own")
  expect announced(tab) == "Your income is over the limit of $3,500.00 for a household of 4."
  expect working(tab).is_empty() and proofs(tab).size == 7
  expect tab.is_enabled("Print or save as PDF")
}

test "one person's estimate follows her rent, and her pay on each side of the limit" {
  set_time_limit(120s)
  over = "Your income is over the limit of $1,700.00 for a household of 1."
  tab = open_with(home([("Ann", 30)]), :income)
  add_income(tab, "Ann", "Job", "800", "Twice a month")
  expect announced(tab) == too_high
  expect working(tab)[5..] == ["$1,080.00", "$300.00", "$324.00", "$0.00"]
  expect notes_in_working(tab)[..2] == [
    "That’s within the limit of $1,700.00 for a household of 1.",
    "Rent, mortgage and utilities come to $0.00, which is no more than half of the income that’s left so far ($540.00).",
  ]
  expect tab.is_visible("No costs claimed") and proofs(tab).size == 3
  tab.click("Costs")
  tab.click("Add cost for Ann")
  expect tab.texts(css("dialog option")) == ["Rent or mortgage", "Utilities"]
  tab.click("Cancel")
  add_cost(tab, "Ann", "Rent or mortgage", "1,000", "Once a month")
  expect announced(tab) == about(114)
  for (amount, interval, expected) in [
    ("800", "Every two weeks", over),
    ("1,700.00", "Once a month", about(78)),
    ("1,700.01", "Once a month", over),
  ] {
    correct(tab, :income, "Job", amount, interval)
    expect announced(tab) == expected
  }
}

test "housing takes off at most $700 until a member is 60" {
  set_time_limit(120s)
  tab = open_with(home([("Ann Lee", 59)]), :income)
  add_income(tab, "Ann", "Pension", "1,400", "Once a month")
  add_cost(tab, "Ann", "Rent or mortgage", "1,400", "Once a month")
  add_cost(tab, "Ann", "Utilities", "450", "Every three months")
  expect announced(tab) == about(150) and working(tab)[4] == "$700.00" and proofs(tab).size == 5
  expect notes_in_working(tab)[1]
    .ends_with("At most $700.00 comes off, since no member is 60 or older.")
  correct_age(tab, "Ann Lee", "60")
  expect announced(tab) == about(225) and working(tab)[4] == "$950.00"
  expect proofs(tab)[3..] == ["Rent or mortgage, paid by Ann Lee", "Utilities, paid by Ann Lee"]
}

test "child care follows its interval and the child's age, and goes when the child is removed" {
  set_time_limit(120s)
  var draft = home([("Ann Lee", 30), ("Kit Lee", 12)])
  draft.relate(1, :child, 0)
  draft.record(1, :nights(nights(14)))
  tab = open_with(draft, :income)
  add_income(tab, "Ann", "Job", "350", "Every week")
  add_income(tab, "Ann", "Child support", "150", "Once a month")
  add_cost(tab, "Ann", "Child care", "150", "Every two weeks")
  expect announced(tab) == about(268) and printed_totals(tab)[1] == "$325.00"
  expect proofs(tab).last() == "Child care for Kit Lee, paid by Ann Lee"
  correct(tab, :costs, "Child care for Kit", "150", "Twice a month")
  expect announced(tab) == about(261) and printed_totals(tab)[1] == "$300.00"
  correct_age(tab, "Kit Lee", "13")
  expect announced(tab) == about(171) and tab.is_visible("No costs claimed")
  tab.reload()
  correct_age(tab, "Kit Lee", "12")
  expect announced(tab) == about(261)

  remove_person(tab, "Kit Lee")
  add_person(tab, "Kit Lee", "12")
  tab.click("Nights")
  tab.click("Every night")
  tab.click("Family")
  tab.type("Kit is your…", "Child or stepchild")
  expect announced(tab) == about(171)
  tab.click("Costs")
  expect tab.count(css(".payment")) == 0
}

test "a housemate's rent and income count only while they buy food together" {
  set_time_limit(120s)
  var draft = home([("Ann", 30), ("Bo", 31)])
  draft.relate(1, :housemate, 0)
  draft.shop_with(1, 0)
  tab = open_with(draft, :income)
  add_income(tab, "Ann", "Job", "1,000", "Once a month")
  add_income(tab, "Bo", "Unemployment benefit", "200", "Every week")
  for name in ["Ann", "Bo"] {
    add_cost(tab, name, "Rent or mortgage", "500", "Once a month")
  }

  expect announced(tab) == about(160) and proofs(tab).size == 6
  expect working(tab)[1..6] == ["$200.00", "$200.00", "$0.00", "$266.66", "$1,200.01"]
  tab.click("Meals")
  choose(tab, "Bo", "On their own")
  expect announced(tab) == about(180) and proofs(tab).size == 4
  expect printed_totals(tab)[1] == "$500.00" and not tab.has_text(css(".sheet"), "Bo")
  tab.click("Meals")
  choose(tab, "Bo", "With you")
  expect announced(tab) == about(160) and tab.has_text(css(".sheet"), "Bo")
}

test "four kinds of income at three intervals are added up, and each has its own proof" {
  set_time_limit(120s)
  tab = open_with(home([("Ann", 30)]), :income)
  add_income(tab, "Ann", "Job", "200", "Every week")
  add_income(tab, "Ann", "Child support", "150", "Once a month")
  add_income(tab, "Ann", "Disability benefit", "300", "Once a month")
  add_income(tab, "Ann", "Other income", "600", "Once a year")
  expect announced(tab) == about(2) and printed_totals(tab) == ["$1,366.67"]
  expect proof_hints(tab)[2..] == [
    "The last 5 pay stubs.",
    "The support order or a record of payments.",
    "The award letter or the latest statement.",
    "A statement or letter that shows the amount.",
  ]
}

test "a teenager's wages leave the estimate when they're in school, which needs a proof" {
  set_time_limit(120s)
  var draft = home([("Ann", 40), ("Jo", 17)])
  draft.relate(1, :child, 0)
  draft.record(1, :nights(nights(14)))
  draft.record(1, :in_school(false))
  tab = open_with(draft, :income)
  add_income(tab, "Ann", "Job", "1,000", "Once a month")
  add_income(tab, "Jo", "Job", "300", "Once a month")
  expect announced(tab) == about(268)
  tab.click("Income")
  choose(tab, "Jo", "Yes")
  expect tab.texts(css(".footnote li"))
    == ["Jo is in school. The income you entered stays in your draft, and out of the application."]
  expect announced(tab) == about(340)
  expect proof_hints(tab)[2..] == ["The latest pay stub.", "A student card or a report card."]
}

test "child care takes just what's left, and the working says so" {
  var draft = home([("Ann", 30), ("Kit", 5)])
  draft.relate(1, :child, 0)
  draft.record(1, :nights(nights(14)))
  tab = open_with(draft, :income)
  add_income(tab, "Ann", "Job", "300", "Once a month")
  add_cost(tab, "Ann", "Child care", "100", "Once a month")
  expect announced(tab) == about(520) and working(tab)[3] == "$40.00"
  expect notes_in_working(tab)[1] == "That’s $100.00, but only $40.00 is left to take it from."
}

test "there's no estimate until the income is known, and housing takes just what's left" {
  tab = open_with(home([("Ann", 40)]), each(Step.costs, Step.application))
  expect tab.count(css(".award")) == 0
  add_income(tab, "Ann", "Job", "300", "Once a month")
  add_cost(tab, "Ann", "Rent or mortgage", "600", "Once a month")
  expect announced(tab) == about(300)
  expect working(tab)[1..6] == ["$60.00", "$200.00", "$0.00", "$40.00", "$0.00"]
  expect notes_in_working(tab)[1].ends_with("Only $40.00 is left to take it from.")
}

test "a household with no income gets the full award, and is told why nothing comes off" {
  tab = open_with(home([("Ann", 40)]), :income)
  tab.click("Ann has no income")
  expect announced(tab) == about(300)
  expect notes_in_working(tab)[1] == "That’s $200.00, but only $0.00 is left to take it from."
}

test "the largest payments are worked out to the cent, and fit a small phone" {
  set_time_limit(120s)
  var draft = home([("Ann", 60)])
  (amount, interval) = (Amount(9_999_999.99), Interval.weekly)
  for id in 0..3 {
    draft.record(0, :income(job(id, amount, interval: interval)))
    draft.save_cost(Cost { id, payer: 0, kind: :rent, amount, interval })
  }

  tab = open_with(draft, each(Step.costs, Step.application))
  tab.resize(320, 700)
  expect not tab.overflows_horizontally(css("html"))
  expect working(tab).join(" ")
    == "$129,999,999.87 $25,999,999.97 $200.00 $0.00 $78,000,099.92 $25,999,699.98 $300.00 $7,799,909.99 $0.00"
}
