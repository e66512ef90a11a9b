import test_tabs { css, open_tab }
import ../helpers { add_person, add_yourself, choose, correct_age, open_with, remove_person }
import ../rules/samples { NightCount, Stage, home, job }

with test_tabs

test "people are listed from the applicant down, and outlast a reload" {
  tab = open_tab("/?step=people")
  add_yourself(tab, " Ann Lee ", "30")
  add_person(tab, "Cy Lee", "0")
  add_person(tab, "Bo Lee", "62")
  expect tab.is_focused("Full name") and tab.value("Full name") == ""
  tab.reload()
  expect tab.texts(css(".roster h2")) == ["Ann Lee", "Bo Lee", "Cy Lee"]
  expect tab.texts(css(".roster small")) == ["You, age 30", "Age 62", "Under 1"]
}

test "a mistake is explained, and adds nobody" {
  tab = open_tab("/?step=people")
  add_yourself(tab, " ", "30")
  expect tab.is_visible("Enter a name.")
  add_yourself(tab, "Ann", "17")
  expect tab.is_visible("The person who applies has to be 18 or older.")
  add_yourself(tab, "Ann", "18")
  add_person(tab, "ann", "5")
  expect tab.is_visible("Ann is already listed. For someone else, add a middle name or “Jr.”")
  for age in ["", "1.5", "-1", "126"] {
    add_person(tab, "Cy", age)
    expect tab.is_visible("Enter an age in whole years. For a baby, enter 0.")
  }

  expect tab.texts(css(".roster h2")) == ["Ann"]
}

test "an edit can be saved or canceled" {
  tab = open_with(home([("Ann", 30), ("Bo", 5)]), :people)
  tab.click("Edit Bo")
  tab.type(css(".roster input[inputmode]"), "50")
  tab.click("Cancel")
  tab.click("Edit Bo")
  expect tab.value(css(".roster input[inputmode]")) == "5"
  tab.type(css(".roster input[inputmode]"), "6")
  tab.click("Save")
  expect tab.texts(css(".roster small")) == ["You, age 30", "Age 6"]
}

test "an edit can't take someone else's name, or make the applicant a child" {
  tab = open_with(home([("Ann", 30), ("Bo", 5)]), :people)
  before = tab.stored(:local, "draft")
  tab.click("Edit Ann")
  tab.type("Your full name", "BO")
  tab.click("Save")
  expect tab.is_visible("Bo is already listed. For someone else, add a middle name or “Jr.”")
  tab.type("Your full name", "Ann")
  tab.type("Your age", "17")
  tab.click("Save")
  expect tab.is_visible("The person who applies has to be 18 or older.")
  expect tab.stored(:local, "draft") == before
}

test "removing the only child asks first, and then Next skips the nights" {
  tab = open_with(home([("Ann", 30), ("Bo", 5)]), :people)
  tab.click("Remove Bo")
  tab.click("Cancel")
  expect tab.is_visible("Next: Nights")
  tab.click("Remove Bo")
  tab.click("Remove")
  expect tab.texts(css(".roster h2")) == ["Ann"]
  expect tab.is_visible("Next: Family")
}

test "two tabs add to one draft" {
  first = open_with(home([("Ann", 30)]), :people)
  second = open_tab("/?step=people")
  first.type("Full name", "Bo")
  add_person(second, "Cy", "5")
  first.type("Age", "20")
  first.click("Add")
  expect second.texts(css(".roster h2")) == ["Ann", "Bo", "Cy"]
}

test "going on with someone typed but not added asks first" {
  tab = open_with(home([("Ann", 30)]), :people)
  tab.type("Full name", "Bo")
  tab.click("Next: Family")
  tab.click("Stay and finish")
  expect tab.value("Full name") == "Bo"
  tab.click("Next: Family")
  tab.click("Go on anyway")
  expect tab.is_visible("How is everyone related?")
}

test "two unfinished forms each ask once, and then let you go on" {
  tab = open_with(home([("Ann", 30)]), :people)
  tab.type("Full name", "Bo")
  tab.click("Edit Ann")
  tab.type("Your age", "31")
  tab.click("Next: Family")
  tab.click("Go on anyway")
  tab.click("Go on anyway")
  expect tab.is_visible("How is everyone related?")
}

test "the step says whom to list among those who stay only some nights" {
  expect open_tab("/?step=people").texts(css(".heading p")) == [
    "List everyone who lives here, even housemates. List children who stay only some nights if they’re under 18, and anyone older only if they sleep here most nights. We’ll work out who counts.",
  ]
}

const kit_counts =
  "Kit is 18 or older, and so now counts as living here. Remove Kit if they mostly sleep elsewhere."

test "a weekend visitor who's corrected to 18 is said to count as living here" {
  var draft = home([("Ann", 40), ("Kit", 17)])
  draft.relate(1, :child, 0)
  draft.record(0, :income(job(1, 1000)))
  tab = open_with(draft, :nights)
  choose(tab, "Kit", "Weekends")
  tab.click("Costs")
  expect tab.is_visible("You may get about $120 a month.")
  correct_age(tab, "Kit", "18")
  for _ in 0..2 {
    expect tab.texts(css(".roster .note")) == [kit_counts]
    tab.reload()
  }

  correct_age(tab, "Kit", "17")
  expect tab.count(css(".note")) == 0
  correct_age(tab, "Kit", "18")
  remove_person(tab, "Kit")
  tab.click("Costs")
  expect tab.is_visible("You may get about $120 a month.")
}

test "there's no note for a child who was here every night, or someone who's added as an adult" {
  tab = open_with(home([("Ann", 40), ("Kit", 17)]), :nights)
  choose(tab, "Kit", "Every night")
  correct_age(tab, "Kit", "18")
  add_person(tab, "Bo", "18")
  expect tab.texts(css(".roster small")) == ["You, age 40", "Age 18", "Age 18"]
  expect tab.count(css(".note")) == 0
}

// Someone's age, and any answers on their nights, which may be from before that was corrected.
data Sleeper { stage: Stage, nights: NightCount?, is_registered_here: Bool? }

test "a row has a note exactly when nights that aren't a majority are no longer asked about" (
  sleepers: [Sleeper; 4],
) {
  set_time_limit(240s)
  var draft = home([("Ann", 70)])
  for at, Sleeper { stage, nights, is_registered_here } in sleepers {
    marked = nights.map(count => samples.nights(count))
    id = at + 1
    draft.add(Person { id, name: "Person{id}", age: stage.age, nights: marked, is_registered_here })
  }

  tab = open_with(draft, :nights)
  asked = tab.texts(css(".name-tag h2"))
  tab.click("People")
  for row, name in tab.texts(css(".roster h2")) {
    is_overruled = not asked.has(name)
      and draft.people.any(it => it.name == name and it.nights_here() is some(0..=7))
    expect (name, tab.count(css(".roster li:nth-child({row + 1}) .note")))
      == (name, if is_overruled { 1 } else { 0 })
  }
}
