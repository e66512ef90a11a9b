import json
import test_tabs { BrowserTab, css }
import ../helpers { choose, in_card, open_with, pictured, remove_person }
import ../rules/draft { Draft }
import ../rules/example
import ../rules/person { Age }
import ../rules/samples { home }

with test_tabs

fn saved_people(tab: BrowserTab) -> List<Person> {
  json.decode<Draft>(tab.stored(:local, "draft") else "").people
}

fn shown_for(tab: BrowserTab, name: Str) -> Text {
  tab.texts(in_card(name, "label:has(:checked)")).join("")
}

test "someone who joins your groceries brings their partner into your household" {
  tab = open_with(example.draft(), :meals)
  expect tab.texts(in_card("Marcus Okafor", "label")) == [
    "With you, Ruth and Luis",
    "With Priya, but not you",
    "With Nia, but not you",
    "On their own",
  ]
  expect tab.texts(in_card("Nia Okafor", "label"))
    == ["With you, Ruth and Luis", "With Marcus and Priya, but not you", "On their own"]
  choose(tab, "Marcus Okafor", "With you, Ruth and Luis")
  expect pictured(tab)
    == "Your household: Dana, Ruth, Luis, Marcus, Priya, Nia, Leo. Counted at another home: Sofia."
}

test "one answer covers both people, and taking it back asks the other again" {
  tab = open_with(home([("Ann", 40), ("Bo", 30), ("Cy", 20)]), :meals)
  expect tab.is_visible("2 questions left")
  choose(tab, "Bo", "With Cy, but not you")
  expect tab.is_checked("With Bo, but not you") and not tab.is_visible("1 question left")
  choose(tab, "Bo", "With you")
  expect tab.is_visible("1 question left")
  expect tab.texts(in_card("Cy", "label")) == ["With you and Bo", "On their own"]
}

test "children aren't asked who they buy food with" {
  tab = open_with(home([("Ann", 40), ("Cy", 17)]), :meals)
  expect tab.is_visible("No other adults live here, so there’s nothing to ask.")
}

test "someone who bought food only with a person who's then removed is asked again" {
  tab = open_with(home([("Ann", 40), ("Bo", 30), ("Cy", 20)]), :meals)
  choose(tab, "Bo", "With Cy, but not you")
  remove_person(tab, "Cy")
  tab.click("Meals")
  expect not tab.is_checked("On their own") and tab.is_visible("1 question left")
}

test "arrowing past those who shop on their own leaves their answers" {
  tab = open_with(home([("Ann", 40), ("Bo", 30), ("Cy", 25), ("Dot", 20)]), :meals)
  for name in ["Bo", "Cy"] { choose(tab, name, "On their own") }
  choose(tab, "Dot", "With you")
  for _ in 0..3 { tab.press("down") }
  expect tab.texts(css("label:has(:checked)")) == ["On their own", "On their own", "On their own"]
}

test "three housemates who all buy food together aren't offered a true choice that parts them" {
  tab = open_with(home([("Ann", 30), ("Bo", 31), ("Cy", 32)]), :meals)
  expect tab.texts(in_card("Bo", "label")) == ["With you", "With Cy, but not you", "On their own"]
  choose(tab, "Bo", "With you")
  expect tab.texts(in_card("Cy", "label")) == ["With you and Bo", "On their own"]
  choose(tab, "Cy", "With you and Bo")
  expect pictured(tab) == "Your household: Ann, Cy, Bo."
}

test "clicking an answer that's already shown makes it that person's own, and moves nobody" {
  is_confirmed = each(true, false)
  var draft = home([("Ann", 30), ("Bo", 41), ("Cy", 32)])
  for id in [1, 2] { draft.relate(id, :housemate, 0) }
  for id in [0, 1, 2] { draft.record(id, :no_income(true)) }
  tab = open_with(draft, :meals)
  choose(tab, "Bo", "On their own")
  choose(tab, "Cy", "With Bo, but not you")
  if is_confirmed { choose(tab, "Bo", "With Cy, but not you") }
  expect pictured(tab) == "Your household: Ann. Separate household: Bo, Cy."
  choose(tab, "Cy", "With you")
  expect shown_for(tab, "Bo") == if is_confirmed { "" } else { "On their own" }
  expect tab.is_visible("1 question left") == is_confirmed
  tab.click("Application")
  expect tab.is_visible("Household of 2") != is_confirmed
}

test "a tap or the space bar picks an answer that's already shown too" {
  var draft = home([("Ann", 30), ("Bo", 41), ("Cy", 32)])
  draft.shop_alone(1)
  draft.shop_with(2, 1)
  tab = open_with(draft, :meals)
  shown = in_card("Bo", ":checked")
  if each(true, false) { tab.tap(shown) } else { tab.press_in(shown, "space") }
  expect shown_for(tab, "Bo") == "With Cy, but not you"
  choose(tab, "Cy", "With you")
  expect shown_for(tab, "Bo") == ""
}

type Basket = Int where 0 <= it <= 1

test "every choice says who it puts someone with, and whether the applicant is among them" (
  given: [Basket?; 4],
) {
  set_time_limit(120s)
  var draft = home([("Ann", 40), ("Bo", 39), ("Cy", 38), ("Dot", 37)])
  for id, basket in given { draft.update(id, person => person.basket = basket) }
  tab = open_with(draft, :meals)
  for label in tab.texts(in_card("Bo", "label")) {
    choose(tab, "Bo", label)
    people = saved_people(tab)
    expect (label, label.starts_with("With you")) == (label, share_food(people[1], people[0]))
    expect (label, label == "On their own" or label.ends_with(", but not you"))
      == (label, not share_food(people[1], people[0]))
    for other in people[2..] {
      expect label.contains(other.name) == share_food(people[1], other)
    }
  }
}

type Adult = Int where 0 <= it <= 3
type Asked = Int where 1 <= it <= 3

// Someone but the applicant picks who they buy food with. Picking themselves is "On their own".
data Pick { who: Asked, other: Adult }

test "whatever is clicked, only someone whose own last answer was that is shown as on their own" (
  picks: [Pick; 5],
) {
  set_time_limit(240s)
  names = ["Ann", "Bo", "Cy", "Dot"]
  tab = open_with(home(names.map(name => (name, Age(30)))), :meals)
  var group_of = [0, 1, 2, 3], said_alone = [false; 4]
  for turn, Pick { who, other } in picks {
    words = if other == who {
      "On their own"
    } else if other == 0 {
      "With you"
    } else {
      names[other]
    }

    label = tab.texts(in_card(names[who], "label")).first_where(it => it.contains(words))
    choose(tab, names[who], label else panic("everyone is in some choice"))
    group_of[who] = if other == who { names.size + turn } else { group_of[other] }
    said_alone[who] = other == who
    expect saved_people(tab).map(person => person.shops_alone) == said_alone
    for id in 1..4 {
      shown = shown_for(tab, names[id])
      if group_of.count(group => group == group_of[id]) == 1 {
        expect (id, shown) == (id, if said_alone[id] { "On their own" } else { "" })
      }

      for mate in 0..4 {
        is_named = shown.contains(if mate == 0 { "With you" } else { names[mate] })
        expect is_named == (mate != id and group_of[mate] == group_of[id])
      }
    }
  }
}
