import test_tabs { BrowserTab, css, open_tab }
import ../helpers { add_person, choose, in_card, open_with, proof_hints, proofs, total }
import ../rules/example
import ../rules/samples { home }

with test_tabs

const amount_field = "Dollars in one payment, before taxes"

test "only the household's earners are asked, and only their income is added up" {
  tab = open_with(example.draft(), :income)
  expect tab.texts(css(".card h2")) == ["Dana Okafor", "Ruth Okafor", "Luis Ortega", "Nia Okafor"]
  expect tab.texts(css(".monthly strong")) == ["$1,950.00", "$640.00", "$1,800.00"]
  expect total(tab) == "$4,390.00"
  expect tab.texts(css(".footnote li")) == [
    "Marcus is in a separate household. The income you entered stays in your draft, and out of the application.",
    "Priya is in a separate household.",
    "Leo is under 16.",
    "Sofia counts at another home.",
  ]
}

test "every two weeks and twice a month are worked out and drawn differently" {
  tab = open_with(example.draft(), :income)
  tab.click("Add income for Nia")
  tab.type(amount_field, "$1,000")
  tab.click("Twice a month")
  expect tab.is_visible("$1,000.00 × 24 paydays ÷ 12 = $2,000.00 a month")
  expect tab.count(css(".coin")) == 24
  tab.click("Every two weeks")
  expect tab.is_visible("$1,000.00 × 26 paydays ÷ 12 = $2,166.67 a month")
  expect tab.count(css(".coin")) == 26
  tab.click("Save income")
  expect tab.texts(in_card("Nia Okafor", ".what small"))
    == ["Every two weeks: $1,000.00 × 26 paydays ÷ 12"]
  expect total(tab) == "$6,556.67"
}

test "monthly pay is shown without arithmetic, in its row and in its form" {
  tab = open_with(example.draft(), :income)
  expect tab.texts(in_card("Ruth Okafor", ".what small")) == ["Once a month: $640.00"]
  tab.click("Edit Pension")
  expect tab.texts(css("dialog output")) == ["$640.00 a month"]
  tab.click("Once a year")
  expect tab.texts(css("dialog output")) == ["$640.00 × 1 payday ÷ 12 = $53.33 a month"]
}

test "an income isn't saved without an amount and an interval" {
  tab = open_with(example.draft(), :income)
  tab.click("Add income for Dana")
  tab.type(amount_field, "12,50")
  tab.click("Save income")
  expect tab.texts(css("dialog .danger"))
    == ["Enter an amount such as 850 or 1,250.50.", "Choose how often it’s paid."]
  expect tab.is_focused(amount_field)
  tab.type(amount_field, "12.50")
  tab.click("Save income")
  expect tab.texts(css("dialog .danger")) == ["Choose how often it’s paid."]
  tab.press("escape")
  expect total(tab) == "$4,390.00"
}

test "editing an income keeps its interval, and the next form starts blank" {
  tab = open_with(example.draft(), :income)
  tab.click("Edit Job (Millbrook Clinic)")
  tab.type(amount_field, "600")
  tab.click("Save income")
  expect tab.texts(in_card("Dana Okafor", ".monthly strong")) == ["$1,300.00"]
  tab.click("Add income for Dana")
  expect tab.value(amount_field) == "" and not tab.is_checked("Every two weeks")
}

test "an income's kind and payer decide what's asked, and which proof to bring" {
  tab = open_with(example.draft(), :income)
  tab.click("Add income for Dana")
  tab.type("Kind of income", "Self-employment")
  tab.type("Who pays it (optional)", " Dog walking ")
  tab.type("Dollars each time, after business costs", "300")
  tab.click("Every three months")
  tab.click("Save income")
  expect total(tab) == "$4,490.00"
  tab.click("Application")
  expect proofs(tab)[3] == "Self-employment (Dog walking) for Dana Okafor"
  expect proof_hints(tab)[3] == "Last year’s tax return, or three months of records."
}

test "Social Security is a kind of income, with the same proof as a pension" {
  tab = open_with(home([("Ann", 70)]), :income)
  tab.click("Add income for Ann")
  tab.type("Kind of income", "Social Security")
  tab.type(amount_field, "1000")
  tab.click("Once a month")
  tab.click("Save income")
  tab.reload()
  tab.click("Application")
  expect proofs(tab)[2..] == ["Social Security for Ann"]
  expect proof_hints(tab)[2] == "The award letter or the latest statement."
}

test "removing someone's only income asks about them again, and can be undone" {
  tab = open_with(example.draft(), :income)
  tab.click("Remove Pension")
  expect total(tab) == "$3,750.00" and tab.is_visible("1 question left")
  tab.click("Undo")
  expect total(tab) == "$4,390.00"
}

test "a teenager's wages count only while they're out of school" {
  var draft = example.draft()
  draft.update(5, leo => leo.age = 16)
  tab = open_with(draft, :income)
  expect not tab.is_visible("Add income for Leo")
  choose(tab, "Leo Okafor", "No")
  tab.click("Add income for Leo")
  tab.type(amount_field, "30")
  tab.click("Every week")
  tab.click("Save income")
  expect total(tab) == "$4,520.00"
  choose(tab, "Leo Okafor", "Yes")
  expect total(tab) == "$4,390.00"
  choose(tab, "Leo Okafor", "No")
  expect total(tab) == "$4,520.00"
}

test "two tabs that each have an income half entered lose neither" {
  first = open_with(example.draft(), :income)
  second = open_tab("/?step=income")
  for (tab, interval) in [(first, "Every two weeks"), (second, "Twice a month")] {
    tab.click("Add income for Nia")
    tab.type(amount_field, "600")
    tab.click(interval)
  }

  for tab in [first, second] { tab.click("Save income") }
  for tab in [first, second] {
    expect tab.texts(in_card("Nia Okafor", ".monthly strong")) == ["$1,300.00", "$1,200.00"]
  }
}

test "the browser's Back asks before it drops a half-entered income" {
  tab = open_with(example.draft(), :households)
  tab.click("Next: Income")
  tab.click("Add income for Dana")
  tab.type(amount_field, "600")
  tab.back()
  tab.click("Stay and finish")
  tab.click("Once a month")
  tab.click("Save income")
  expect total(tab) == "$4,990.00"
}

test "a half-entered income outlasts someone's being added in another tab" {
  tab = open_with(example.draft(), :income)
  tab.click("Add income for Dana")
  tab.type(amount_field, "600")
  other = open_tab("/?step=people")
  add_person(other, "Zed", "4")
  tab.click("Once a month")
  tab.click("Save income")
  other.click("Nights")
  choose(other, "Zed", "Weekends")
  expect total(tab) == "$4,990.00"
}

test "Back doesn't ask about an income form that's untouched or canceled, and can be insisted on" {
  tab = open_with(example.draft(), :households)
  tab.click("Next: Income")
  tab.click(each("Add income for Dana", "Edit Pension"))
  (is_typed, is_canceled) = each((false, false), (true, true), (true, false))
  if is_typed { tab.type(amount_field, "600") }
  if is_canceled { tab.click("Cancel") }
  tab.back()
  if is_typed and not is_canceled { tab.click("Go on anyway") }
  expect tab.address() == "/?step=households"
  tab.click("Next: Income")
  expect total(tab) == "$4,390.00"
}
