// What the rows of a split bill say, on the Costs step and in print, and removing them.
import test_tabs { css }
import ../helpers { choose, correct_age, in_card, open_with, remove_person, total }
import ./housemates { claimed, enter_bill, in_row_of, outcome, sharing_rent, third_of_rent }

with test_tabs

test "the step and the application say what a share is a share of" {
  tab = open_with(sharing_rent(), :costs)
  expect tab.texts(css(".what small"))
    == List.filled(3, "Once a month: $500.00, a share of $1,500.00")
  expect total(tab) == "$1,500.00" and tab.count(css(".note")) == 0
  expect claimed(tab) == ["Ann: {third_of_rent}", "Cy: {third_of_rent}", "Bo: {third_of_rent}"]
}

test "an outsider's share stays in the draft, and can't be worked out from the sheets" {
  tab = open_with(sharing_rent(), :meals)
  choose(tab, "Cy", "On their own")
  tab.click("Costs")
  expect total(tab) == "$1,000.00"
  expect tab.texts(css(".footnote li")) == [
    "Rent or mortgage, $500.00 a month paid by Cy, a share of $1,500.00 once a month, doesn’t count, because Cy is in a separate household.",
  ]
  expect tab.texts(in_card("Ann", ".what small")) == ["Once a month: $500.00, a share of $1,500.00"]
  expect claimed(tab) == ["Ann: $500.00 once a month", "Bo: $500.00 once a month"]
  sheets = tab.texts(css(".sheet"))
  expect not sheets.join("").contains("Cy")
  tab.click("Meals")
  choose(tab, "Cy", "With you and Bo")
  expect claimed(tab) == ["Ann: {third_of_rent}", "Cy: {third_of_rent}", "Bo: {third_of_rent}"]
  remove_person(tab, "Cy")
  tab.click("Application")
  expect tab.texts(css(".sheet")) == sheets
}

test "a share stops counting while its payer is under 18, and the whole bill is left off" {
  set_time_limit(120s)
  tab = open_with(sharing_rent(), :people)
  correct_age(tab, "Bo", "17")
  tab.click("Nights")
  choose(tab, "Bo", "Every night")
  tab.click("Family")
  choose(tab, "Bo", "Nobody else")
  choose(tab, "Bo", "I do")
  tab.click("Income")
  choose(tab, "Bo", "Yes")
  tab.click("Costs")
  expect tab.texts(css(".footnote li")) == [
    "Rent or mortgage, $500.00 a month paid by Bo, a share of $1,500.00 once a month, doesn’t count, because Bo is under 18.",
  ]
  expect claimed(tab) == ["Ann: $500.00 once a month", "Cy: $500.00 once a month"]
  expect outcome(tab) == ("$1,000.00", "$230.00", 7)
  correct_age(tab, "Bo", "31")
  expect claimed(tab) == ["Ann: {third_of_rent}", "Cy: {third_of_rent}", "Bo: {third_of_rent}"]
  expect outcome(tab) == ("$1,500.00", "$380.00", 7)
}

test "removing one share removes its bill and no other, and one Undo brings it back" {
  tab = open_with(sharing_rent(), :costs)
  enter_bill(tab, "Bo", "Utilities", "200", "Every three months")
  tab.click("Save cost")
  for (name, paid, monthly) in [
    ("Ann", "$66.67", "$22.22"), ("Bo", "$66.66", "$22.22"), ("Cy", "$66.67", "$22.22"),
  ] {
    expect tab.texts(in_card(name, ".what small"))[1]
      == "Every three months: {paid} × 4 payments ÷ 12, a share of $200.00"
    expect tab.texts(in_card(name, ".monthly strong")) == ["$500.00", monthly]
  }

  expect total(tab) == "$1,566.66"
  tab.click(in_row_of("Bo", "Remove Rent or mortgage"))
  expect tab.texts(css(".what strong")) == List.filled(3, "Utilities") and total(tab) == "$66.66"
  tab.click("Undo")
  expect total(tab) == "$1,566.66"
}

test "Undo brings back every share but that of someone who has since been removed" {
  tab = open_with(sharing_rent(), :costs)
  tab.click(in_row_of("Bo", "Remove Rent or mortgage"))
  expect total(tab) == "$0.00"
    and tab.is_visible("Removed: Rent or mortgage, with everyone’s share")
  remove_person(tab, "Bo")
  tab.click("Undo")
  tab.click("Costs")
  expect total(tab) == "$1,000.00"
  expect tab.texts(in_card("Ann", ".note")) == [
    "Someone who shared this bill was removed, so its shares come to $1,000.00 of $1,500.00. Edit it if that has changed who pays what.",
  ]
}
