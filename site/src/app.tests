import json
import test_tabs { css, open_blank_tab, open_tab }
import ./helpers {
  add_person, add_yourself, choose, open_with, pictured, printed_totals, proof_hints,
}
import ./rules/example

with test_tabs

test "the example in README.md goes as shown" {
  set_time_limit(120s)
  tab = open_tab("/")
  tab.click("Start an application")
  add_yourself(tab, "Ann Lee", "35")
  add_person(tab, "Cy Lee", "6")
  add_person(tab, "Bo Ray", "40")
  tab.click("Next: Nights")
  tab.click("Every night")
  tab.click("Next: Family")
  tab.type("Cy is your…", "Child or stepchild")
  tab.type("Bo is your…", "Friend or housemate")
  tab.click("Nobody else")
  tab.click("Next: Meals")
  tab.click("On their own")
  tab.click("Next: Households")
  expect pictured(tab) == "Your household: Ann, Cy. Separate household: Bo."
  tab.click("Next: Income")
  expect tab.texts(css(".name-tag h2")) == ["Ann Lee"]
  for (what, amount, interval, next) in [
    ("income", "600", "Every two weeks", "Costs"),
    ("cost", "700", "Once a month", "Application"),
  ] {
    tab.click("Add {what} for Ann")
    tab.type(css("#amount"), amount)
    tab.click(interval)
    tab.click("Save {what}")
    tab.click("Next: {next}")
  }

  expect tab.is_visible("You may get about $352 a month.") and tab.is_visible("Household of 2")
  expect printed_totals(tab) == ["$1,300.00", "$700.00"] and tab.is_visible("4 things to bring")
  tab.type("Home address", "1 Elm Road")
  tab.click("Print or save as PDF")
  expect not tab.is_visible("Enter your address before you print.")
}

test "a family applies from start to finish, in either order of entry" {
  set_time_limit(120s)
  tab = open_tab("/")
  tab.click("Start an application")
  add_yourself(tab, "Ann Lee", "35")
  others = [("Cy Lee", "6"), ("Bo Ray", "40")].list()
  for (name, age) in each(others, others.reversed()) { add_person(tab, name, age) }
  tab.click("Next: Nights")
  tab.click("Every other week")
  tab.click("Yes")
  tab.click("Next: Family")
  tab.type("Cy is your…", "Child or stepchild")
  tab.type("Bo is your…", "Friend or housemate")
  choose(tab, "Cy Lee", "Nobody else")
  tab.click("Next: Meals")
  choose(tab, "Bo Ray", "On their own")
  tab.click("Next: Households")
  expect pictured(tab) == "Your household: Ann, Cy. Separate household: Bo."
  tab.click("Next: Income")
  tab.click("Add income for Ann")
  tab.type("Dollars in one payment, before taxes", "600")
  tab.click("Every two weeks")
  tab.click("Save income")
  tab.click("Next: Costs")
  tab.click("Next: Application")
  expect printed_totals(tab) == ["$1,300.00"]
  expect proof_hints(tab)[2..]
    == ["The last 3 pay stubs.", "A letter from the school or doctor that shows this address."]
}

test "the first screen's switches regroup the example, and save nothing" {
  tab = open_tab("/")
  tab.click("Marcus bought food with Dana?")
  tab.click("Nia, who buys her own food, turned 22?")
  tab.click("Sofia stayed on school nights?")
  expect pictured(tab)
    == "Your household: Dana, Ruth, Luis, Marcus, Priya, Leo, Sofia. Separate household: Nia."
  expect tab.stored(:local, "draft") is none
}

test "the first screen has all nine rules, which end with costs and the estimate" {
  tab = open_tab("/")
  expect tab.is_visible("All nine rules, in plain words")
  expect tab.texts(css(".rulebook h3"))[6..] == ["7. Costs", "8. Deductions", "9. Estimate"]
}

test "a draft continues at its first open question" {
  tab = open_tab("/?step=people")
  add_yourself(tab, "Ann", "35")
  add_person(tab, "Bo", "40")
  tab.visit("/")
  expect not tab.is_visible("Try it with this family")
  tab.click("Continue your draft")
  expect tab.is_visible("How is everyone related?")
}

test "starting over asks first, and then erases the draft" {
  tab = open_tab("/")
  tab.click("Try it with this family")
  tab.click("Start over")
  tab.click("Cancel")
  expect tab.is_visible("Your household: 5 people")
  tab.click("Start over")
  tab.click("Erase my answers")
  expect tab.is_visible("Start an application")
  expect tab.stored(:local, "draft") is none
}

test "a damaged draft is reported, and starting over erases its copy too" {
  tab = open_blank_tab()
  tab.store(:local, "draft", "Dana's damaged draft")
  tab.visit("/?step=people")
  expect tab.is_visible("Your saved draft couldn’t be read, so this is a new one.")
  add_yourself(tab, "Ann", "35")
  expect tab.stored(:local, "draft.unread") is not none
  tab.click("Start over")
  tab.click("Erase my answers")
  expect tab.stored(:local, "draft.unread") is none
}

test "a damaged draft can be erased without starting a new one" {
  tab = open_blank_tab()
  tab.store(:local, "draft", "Dana's damaged draft")
  tab.visit("/")
  tab.click("Start over")
  tab.click("Erase my answers")
  expect tab.stored(:local, "draft") is none
  expect not tab.is_visible("Your saved draft couldn’t be read, so this is a new one.")
}

test "a full browser says that answers aren't saved, and starting over still erases them" {
  tab = open_with(example.draft(), :people)
  tab.set_storage_full(true)
  add_person(tab, "Zed", "4")
  expect tab.screen().contains("Your changes couldn't be saved on this device.")
  tab.click("Start over")
  tab.click("Erase my answers")
  expect tab.is_visible("Start an application") and tab.stored(:local, "draft") is none
}

test "starting over takes away the offer to undo a removed income or cost" {
  (step, title) = each((Step.income, "Job (Millbrook Clinic)"), (Step.costs, "Child care for Leo"))
  tab = open_with(example.draft(), step)
  tab.click("Remove {title}")
  expect tab.is_visible("Undo")
  tab.click("Start over")
  tab.click("Erase my answers")
  expect not tab.is_visible("Undo")
}

test "a removed cost and a removed income each have an Undo, and starting over takes both away" {
  tab = open_with(example.draft(), :costs)
  tab.click("Remove Rent or mortgage")
  tab.click("Income")
  tab.click("Remove Pension")
  undo = css("button", text: "Undo")
  expect tab.count(undo) == 2
  if each(true, false) {
    tab.click(css("[data-kind]:first-child button", text: "Undo"))
    tab.click("Undo")
    tab.click("Application")
    expect printed_totals(tab) == ["$4,390.00", "$2,060.00"]
    expect tab.is_visible("You may get about $289 a month.")
  } else {
    tab.click("Start over")
    tab.click("Erase my answers")
  }

  expect tab.count(undo) == 0
}

test "whatever state a draft is in, starting over leaves nothing of it in storage or in any tab" {
  set_time_limit(120s)
  whole = json.encode(example.draft())
  damaged = "{whole}!"
  from_a_later_version = whole.replace(`"phone"`, `"mobile"`)
  first = open_blank_tab()
  first.store(:local, "draft", each(whole, damaged, from_a_later_version))
  first.visit("/?step=income")
  if first.count(css(".payment")) > 0 {
    first.click(each("Remove Job (Millbrook Clinic)", "Edit Job (Millbrook Clinic)", "Application"))
  }

  second = open_tab("/")
  second.click("Start over")
  second.click("Erase my answers")
  stored = second.stored_keys(:local).filter_map(key => second.stored(:local, key))
  for text in stored + [first.screen(), second.screen()] {
    for word in ["Okafor", "Millbrook", "555-0142"] { expect not text.contains(word) }
  }

  second.click("Try it with this family")
  expect not first.is_visible("Save income")
}

test "every step opens with nobody listed" {
  set_time_limit(120s)
  tab = open_tab("/?step=people")
  for step in Step.all {
    tab.click(step.label)
    expect tab.count(css("h1")) == 1 and pictured(tab) == "An empty house."
  }
}

test "every step fits a small phone, even with a long name" {
  set_time_limit(120s)
  var draft = example.draft()
  draft.update(2, luis => luis.name = "Wolfeschlegelsteinhausenbergerdorff-Featherstonehaugh")
  tab = open_with(draft, :people)
  tab.resize(320, 700)
  for step in Step.all {
    tab.click(step.label)
    expect (step, tab.overflows_horizontally(css("html"))) == (step, false)
  }
}

test "all eight steps' markers are on one row, apart and inside the window" {
  set_time_limit(120s)
  tab = open_with(example.draft(), :application)
  for width in [320, 340, 959, 960, 1024] {
    tab.resize(width, 700)
    links = tab.bounding_boxes(css(".progress a"))
    expect links.size == 8 and links[7].x + links[7].width <= F64(width - 16)
    for at in 1..8 {
      (before, link) = (links[at - 1], links[at])
      expect (width, link.y) == (width, before.y) and link.x > before.x + before.width
    }
  }
}

test "random clicking and typing never breaks the page" {
  set_time_limit(240s)
  open_with(example.draft(), each(Step.family, Step.income, Step.costs)).run_random_steps(60)
}

// Each field that has to be saved: its step, what opens its form, and something to enter in it.
const unsaved_fields: List<(Step, Text, Text, Text)> = [
  (:people, "Full name", "Full name", "Zoe"),
  (:people, "Full name", "Age", "7"),
  (:people, "Edit Dana Okafor", "Your full name", "Dana Lee"),
  (:people, "Edit Dana Okafor", "Your age", "42"),
  (:income, "Add income for Nia", "Dollars in one payment, before taxes", "600"),
  (:income, "Edit Pension", "Dollars in one payment, before taxes", "600"),
  (:income, "Edit Pension", "Who pays it (optional)", "Railway"),
  (:income, "Edit Pension", "Kind of income", "disability"),
  (:costs, "Add cost for Nia", "Dollars in one payment, only Nia’s own share", "600"),
  (:costs, "Edit Rent or mortgage", "Kind of cost", "utilities"),
]

test "no unsaved field is lost to another tab, or to Back or a reload without a question" {
  set_time_limit(120s)
  (step, opener, field, entry) = unsaved_fields[each(0..unsaved_fields.size)]
  tab = open_with(example.draft(), :households)
  tab.click(step.label)
  tab.click(opener)
  tab.type(field, entry)
  add_person(open_tab("/?step=people"), "Zed", "4")
  expect tab.value(field) == entry
  tab.back()
  tab.click("Stay and finish")
  expect tab.value(field) == entry
  tab.reload()
  expect tab.browser_messages() == ["Leave site?"]
}
