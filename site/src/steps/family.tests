import json
import test_tabs { BrowserTab, css, open_blank_tab, open_tab }
import ../helpers { add_person, choose, correct_age, in_card, open_with, pictured, remove_person }
import ../rules/draft { Draft }
import ../rules/example
import ../rules/person { Age }
import ../rules/samples { home, nights }

with test_tabs

// Everyone is here every night and shops alone, so only family can join them.
fn apart(people: [(Str, Age)]) -> Draft {
  var draft = home(people)
  for id in 0..people.size {
    draft.shop_alone(id)
    draft.update(id, person => person.nights = nights(14))
  }

  draft
}

test "a grandchild moves to their parent's table once the parent is named" {
  tab = open_with(apart([("Ann", 60), ("Bo", 30), ("Cy", 5)]), :family)
  tab.type("Bo is your…", "Child or stepchild")
  tab.type("Cy is your…", "Grandchild")
  tab.click("I do")
  expect pictured(tab) == "Your household: Ann, Cy. Separate household: Bo."
  choose(tab, "Cy", "Bo")
  expect pictured(tab) == "Your household: Ann. Separate household: Bo, Cy."
  expect not tab.is_visible("I do")
  choose(tab, "Cy", "Bo")
  expect tab.is_checked("I do")
}

test "a couple shows on both cards, and has to be taken back before either has a new partner" {
  tab = open_with(apart([("Ann", 30), ("Bo", 31), ("Cy", 29)]), :family)
  tab.type("Bo is your…", "Friend or housemate")
  tab.type("Cy is your…", "Brother or sister")
  tab.type("Bo’s spouse or partner", "Cy")
  expect tab.value("Cy’s spouse or partner") == "1"
  expect pictured(tab) == "Your household: Ann. Separate household: Bo, Cy."
  expect tab.attribute(in_card("Bo", "option[value=partner]"), "disabled") is not none
  tab.type("Bo’s spouse or partner", "Nobody here")
  tab.type("Bo is your…", "Spouse or partner")
  expect pictured(tab) == "Your household: Ann, Bo. Separate household: Cy."
}

test "a partner can be changed, to someone who has none" {
  var draft = apart([("Ann", 40), ("Bo", 39), ("Cy", 38), ("Dot", 37)])
  for id in 1..=3 { draft.relate(id, :housemate, 0) }
  draft.relate(1, :partner, 2)
  tab = open_with(draft, :family)
  expect not tab.is_visible("Dot’s spouse or partner")
  tab.type("Bo’s spouse or partner", "Dot")
  expect tab.value("Dot’s spouse or partner") == "1"
  expect pictured(tab)
    == "Your household: Ann. Separate household: Bo, Dot. Separate household: Cy."
}

test "a partner who turns out to count at another home can be taken back" {
  var draft = apart([("Ann", 18), ("Bo", 19), ("Cy", 17)])
  (partner, select) = each((0, "Cy is your…"), (1, "Bo’s spouse or partner"))
  draft.relate(2, :partner, partner)
  draft.update(2, cy => cy.nights = nights(2))
  tab = open_with(draft, :family)
  tab.type(select, "")
  tab.type("Bo is your…", "Spouse or partner")
  expect pictured(tab) == "Your household: Ann, Bo. Counted at another home: Cy."
}

test "a couple can be taken back from either card" {
  var draft = apart([("Ann", 30), ("Bo", 31), ("Cy", 29)])
  for id in 1..=2 { draft.relate(id, :housemate, 0) }
  draft.relate(1, :partner, 2)
  tab = open_with(draft, :family)
  tab.type(each("Bo’s spouse or partner", "Cy’s spouse or partner"), "Nobody here")
  expect pictured(tab) == "Your household: Ann. Separate household: Bo. Separate household: Cy."
}

test "an answer that the ages rule out can be cleared, even if its question is no longer asked" {
  var draft = apart([("Ann", 40), ("Bo", 50), ("Cy", 30)])
  draft.relate(2, :parent, 1)
  tab = open_with(draft, :family)
  expect tab.texts(in_card("Cy", ".alert span")) == [
    "Is Cy, 30, really the parent or stepparent of Bo, 50? Check their ages, or change the answer.",
  ]
  tab.click("Clear this answer")
  expect not tab.is_visible("Clear this answer")
}

test "parents aren't asked for at 22, but one named earlier can be taken back" {
  var draft = apart([("Ann", 40), ("Bo", 50), ("Cy", 22)])
  draft.relate(1, :parent, 2)
  tab = open_with(draft, :family)
  choose(tab, "Cy", "Bo")
  expect tab.count(in_card("Cy", "fieldset")) == 0
}

test "nothing is asked about a child who counts at another home" {
  var draft = apart([("Ann", 40), ("Cy", 5)])
  draft.update(1, child => child.nights = nights(2))
  expect open_with(draft, :family).is_visible("Nobody else lives here, so there’s nothing to ask.")
}

test "arrowing down to a housemate, past Spouse or partner, ends no couple" {
  var draft = apart([("Ann", 40), ("Bo", 39), ("Cy", 30), ("Dot", 29)])
  draft.relate(1, :partner, 0)
  draft.relate(2, :sibling, 0)
  draft.relate(3, :partner, 2)
  tab = open_with(draft, :family)
  for _ in 0..8 { tab.press_in("Dot is your…", "down") }
  expect tab.value("Dot is your…") == "housemate"
  expect pictured(tab) == "Your household: Ann, Bo. Separate household: Cy, Dot."
}

test "going through every choice of any select, and back to its answer, changes nothing" {
  set_time_limit(120s)
  draft = example.draft()
  tab = open_with(draft, :family)
  var tried = 0
  for person in draft.people {
    for place in 1..=2 {
      select = in_card(person.name, "label:nth-of-type({place}) select")
      if tab.count(select) == 0 { continue }
      answer = tab.value(select)
      tab.type(select, "")
      for _ in 0..8 { tab.press_in(select, "down") }
      tab.type(select, answer)
      expect json.decode<Draft>(tab.stored(:local, "draft") else "") == draft
      tried += 1
    }
  }

  expect tried == 10
}

// The questions that the Households step is waiting for. It leaves the tab at the Family step.
fn left_to_answer(tab: BrowserTab) -> List<Text> {
  tab.click("Households")
  questions = tab.texts(css(".missing a"))
  tab.click("Family")
  questions
}

fn parents_of(name: Str) -> Text { "Is anyone else here {name}’s parent or stepparent?" }

fn ticked(tab: BrowserTab, name: Str) -> List<Text> {
  tab.texts(in_card(name, ".choice:has(:checked)"))
}

// Only Ben's parents are still to be told.
fn mother_and_brother() -> Draft {
  var draft = apart([("Ann", 25), ("May", 50), ("Ben", 19)])
  draft.relate(1, :parent, 0)
  draft.relate(2, :sibling, 0)
  draft.shop_with(1, 0)
  for id in 0..3 { draft.update(id, person => person.has_no_income = true) }
  draft
}

test "there's no application while the question about a brother's parents is skipped" {
  tab = open_with(mother_and_brother(), :application)
  expect tab.texts(css(".sheet h3")) == []
  expect left_to_answer(tab) == [parents_of("Ben")] and tab.is_visible("1 question left")
  expect pictured(tab) == "Your household: Ann, May. Not placed yet: Ben."
}

test "Nobody else or a tick answers the question, and taking either back opens it again" {
  tab = open_with(mother_and_brother(), :family)
  tab.click("Nobody else")
  expect left_to_answer(tab) == [] and tab.is_checked("Nobody else")
  expect pictured(tab) == "Your household: Ann, May. Separate household: Ben."
  choose(tab, "Ben", "May")
  expect tab.is_disabled("Nobody else") and not tab.is_checked("Nobody else")
  tab.click("Application")
  expect tab.is_visible("Household of 3")
  tab.click("Family")
  choose(tab, "Ben", "May")
  expect not tab.is_checked("Nobody else") and left_to_answer(tab) == [parents_of("Ben")]
  for _ in 0..2 { tab.click("Nobody else") }
  expect left_to_answer(tab) == [parents_of("Ben")]
}

test "Nobody else speaks only for those who were offered when it was chosen" {
  var draft = apart([("Ann", 25), ("Ben", 19), ("Cy", 40)])
  draft.relate(1, :sibling, 0)
  draft.relate(2, :housemate, 0)
  tab = open_with(draft, :family)
  tab.click("Nobody else")
  tab.click("People")
  add_person(tab, "Dot", "18")
  expect not left_to_answer(tab).has(parents_of("Ben"))
  tab.click("People")
  add_person(tab, "May", "50")
  expect left_to_answer(tab).has(parents_of("Ben"))
  tab.reload()
  expect left_to_answer(tab).has(parents_of("Ben")) and ticked(tab, "Ben") == []
  remove_person(tab, "May")
  expect not left_to_answer(tab).has(parents_of("Ben")) and ticked(tab, "Ben") == ["Nobody else"]
  correct_age(tab, "Dot", "48")
  expect left_to_answer(tab).has(parents_of("Ben"))
}

test "an ordinary family needn't answer for its children's parents, until a grandmother moves in" {
  var draft = apart([("Ann", 45), ("Pat", 47), ("Kit", 15), ("Lou", 9)])
  draft.relate(1, :partner, 0)
  draft.shop_with(1, 0)
  for child in [2, 3] { draft.relate(child, :child, 0) }
  tab = open_with(draft, :family)
  expect left_to_answer(tab) == []
  tab.click("People")
  add_person(tab, "Ruth", "70")
  tab.click("Meals")
  choose(tab, "Ruth", "On their own")
  tab.click("Family")
  tab.type("Ruth is your…", "Parent or stepparent")
  expect left_to_answer(tab) == [parents_of("Kit"), parents_of("Lou")]
  expect tab.is_visible("2 questions left")
}

test "a draft from before Nobody else keeps its answers, and is asked about parents" {
  tab = open_blank_tab()
  tab.store(
    :local,
    "draft",
    """
      \{"applicant_id":0,"people":[\{"id":0,"name":"Ann","age":25,"basket":0,"has_no_income":true},
      \{"id":1,"name":"May","age":50,"basket":0,"has_no_income":true},
      \{"id":2,"name":"Ben","age":19,"shops_alone":true}],
      "relationships":[[[1,0],"parent"],[[0,1],"child"],[[2,0],"sibling"],[[0,2],"sibling"]]}
      """,
  )
  tab.visit("/?step=family")
  expect left_to_answer(tab) == [parents_of("Ben")]
  tab.click("Nobody else")
  tab.click("Application")
  expect tab.is_visible("Household of 2")
}

test "two tabs answer the same question about parents in turn" {
  first = open_with(mother_and_brother(), :family)
  second = open_tab("/?step=family")
  first.click("Nobody else")
  choose(second, "Ben", "May")
  expect ticked(first, "Ben") == ["May"] and first.is_disabled("Nobody else")
  choose(first, "Ben", "May")
  expect ticked(second, "Ben") == [] and second.is_visible("1 question left")
}
