import test_tabs { BrowserTab, css, open_tab }
import ../helpers { add_cost, in_card, open_with, remove_person, total }
import ../rules/draft { Draft }
import ../rules/example
import ../rules/kin { Kin }
import ../rules/samples { care, home, nights, rent }

with test_tabs

const amount_field = css("#amount")

fn ann_alone() -> Draft {
  var draft = home([("Ann", 40)])
  draft.record(0, :no_income(true))
  draft
}

test "each adult member is asked, and the step says why any cost doesn't count" {
  tab = open_with(example.draft(), :costs)
  expect tab.texts(css(".name-tag h2"))
    == ["Dana Okafor", "Ruth Okafor", "Luis Ortega", "Nia Okafor"]
  expect tab.texts(css(".what strong"))
    == ["Rent or mortgage", "Child care for Leo", "Child care for Sofia"]
  expect tab.texts(css(".what small"))[..2]
    == ["Once a month: $1,800.00", "Every week: $60.00 × 52 payments ÷ 12"]
  expect tab.texts(css(".monthly strong")) == ["$1,800.00", "$260.00", "$173.33"]
  expect total(tab) == "$2,060.00"
  expect tab.texts(css(".note, .footnote li")) == [
    "Child care for Sofia doesn’t count, because Sofia counts at another home. It stays in your draft.",
    "Rent or mortgage, $500.00 a month paid by Marcus, doesn’t count, because Marcus is in a separate household.",
  ]
}

test "the step says when a payer is too young, or a child is too old or in another household" {
  var draft = home([("Ann", 40), ("Bo", 17), ("Cy", 13), ("Dee", 50), ("Eli", 3)])
  for (id, kin, other) in [
    (1, Kin.child, 0),
    (2, :child, 0),
    (3, :housemate, 0),
    (4, :housemate, 0),
    (4, :child, 3),
  ] {
    draft.relate(id, kin, other)
  }

  for id in [1, 2, 4] {
    draft.record(id, :nights(nights(14)))
    draft.rule_out_parents(id, [1, 3])
  }

  draft.shop_alone(3)
  draft.record(0, :no_income(true))
  draft.record(1, :in_school(true))
  for cost in [rent(1, 1, 50), care(2, 0, 2, 60), care(3, 0, 4, 70)] { draft.save_cost(cost) }
  tab = open_with(draft, :costs)
  expect total(tab) == "$0.00" and not tab.is_visible("Add cost for Bo")
  expect tab.texts(css(".note, .footnote li")) == [
    "Child care for Cy doesn’t count, because Cy is 13 or older. It stays in your draft.",
    "Child care for Eli doesn’t count, because Eli is in a separate household. It stays in your draft.",
    "Rent or mortgage, $50.00 a month paid by Bo, doesn’t count, because Bo is under 18.",
  ]

  tab.click("Add cost for Ann")
  expect tab.texts(css("dialog option")) == ["Rent or mortgage", "Utilities"]
}

test "the step waits for the earlier questions, and asks none of its own" {
  tab = open_with(home([("Ann", 40)]), :costs)
  expect not tab.is_visible("Add cost for Ann")
  tab.click("Does Ann have any income?")
  tab.click("Ann has no income")
  tab.click("Next: Costs")
  expect tab.is_visible("Add cost for Ann") and total(tab) == "$0.00"
  tab.click("Next: Application")
  expect tab.is_visible("No costs claimed")
}

test "a cost isn't saved without an amount and an interval" {
  tab = open_with(ann_alone(), :costs)
  tab.click("Add cost for Ann")
  tab.type("Dollars in one payment, only Ann’s own share", "600")
  tab.click("Save cost")
  expect tab.texts(css("dialog .danger")) == ["Choose how often it’s paid."]
  tab.click("Once a month")
  for typed in ["0", "12,50"] {
    tab.type(amount_field, typed)
    tab.click("Save cost")
    expect tab.texts(css("dialog .danger")) == ["Enter an amount such as 850 or 1,250.50."]
  }

  tab.press("escape")
  expect total(tab) == "$0.00"
}

test "a cost can be added, edited and removed, and the removal undone" {
  tab = open_with(ann_alone(), :costs)
  add_cost(tab, "Ann", "Utilities", "100", "Every two weeks")
  expect total(tab) == "$216.67"
  tab.click("Edit Utilities")
  expect tab.value(amount_field) == "100.00" and tab.is_checked("Every two weeks")
  tab.click("Twice a month")
  tab.click("Save cost")
  expect tab.texts(css(".what strong")) == ["Utilities"] and total(tab) == "$200.00"
  tab.click("Remove Utilities")
  expect total(tab) == "$0.00"
  tab.click("Undo")
  tab.reload()
  expect total(tab) == "$200.00"
}

test "child care offers the members under 13, and one of several has to be chosen" {
  tab = open_with(example.supposing(example.WhatIf { sofia_stays: true }), :costs)
  add_cost(tab, "Ruth", "Child care", "30", "Once a month")
  expect tab.texts(css("dialog .danger")) == ["Choose who the care is for."]
  expect tab.texts(css("label:has([name=child])")) == ["Leo", "Sofia"]
  tab.click(css("dialog label", text: "Sofia"))
  tab.click("Save cost")
  expect tab.texts(in_card("Ruth Okafor", ".what strong")) == ["Child care for Sofia"]
}

test "a cost that doesn't count keeps its child when it's edited, until its kind changes" {
  tab = open_with(example.draft(), :costs)
  tab.click("Edit Child care for Sofia")
  tab.type(amount_field, "30")
  tab.click("Save cost")
  expect tab.texts(in_card("Luis Ortega", ".monthly strong")) == ["$260.00", "$130.00"]
  expect total(tab) == "$2,060.00"
  tab.click("Edit Child care for Sofia")
  tab.type("Kind of cost", "Utilities")
  tab.click("Save cost")
  expect total(tab) == "$2,190.00"
}

test "Undo doesn't bring back a cost whose child has since been removed" {
  tab = open_with(example.draft(), :costs)
  tab.click("Remove Child care for Leo")
  remove_person(tab, "Leo Okafor")
  before = tab.stored(:local, "draft")
  tab.click("Undo")
  expect tab.stored(:local, "draft") == before
}

test "a form whose child is removed in another tab isn't saved" {
  tab = open_with(example.draft(), :costs)
  tab.click("Edit Child care for Leo")
  remove_person(open_tab("/?step=costs"), "Leo Okafor")
  tab.click("Save cost")
  expect tab.texts(css("dialog .danger")) == ["Choose who the care is for."]
  expect tab.is_visible("Nobody in your household is under 13.")
  tab.click("Cancel")
  expect total(tab) == "$1,800.00"
}

test "two tabs that each have a cost half entered lose neither" {
  first = open_with(ann_alone(), :costs)
  second = open_tab("/?step=costs")
  for (tab, interval) in [(first, "Every two weeks"), (second, "Twice a month")] {
    tab.click("Add cost for Ann")
    tab.type(amount_field, "600")
    tab.click(interval)
  }

  for tab in [first, second] { tab.click("Save cost") }
  for tab in [first, second] { expect total(tab) == "$2,500.00" }
}
