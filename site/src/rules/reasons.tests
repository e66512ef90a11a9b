import ./example
import ./samples { Event, Stage, generated, home, nights }
import ./households { households }

fn sentences(draft: Draft) -> List<Text> {
  why_together(draft, households(draft)[0]).map(reason => reason.sentence(draft.people))
}

test "family ties are given before food" {
  expect sentences(example.draft()) == [
    "Luis and Dana are a couple.",
    "Nia is under 22 and lives with a parent, Dana. That counts even though they buy food separately.",
    "Leo is under 22 and lives with a parent, Dana.",
    "Ruth buys food with Dana.",
  ]
}

test "a chain is explained one link at a time" {
  var draft = home([("Ann", 40), ("Bo", 45), ("Cy", 5), ("Dot", 8)])
  draft.relate(2, :child, 0)
  draft.relate(2, :child, 1)
  draft.update(3, child => child.caregiver = 1)
  expect sentences(draft) == [
    "Cy is under 22 and lives with a parent, Ann.",
    "Bo is a parent of Cy, who is under 22.",
    "Dot has no parent here and is in Bo’s care.",
  ]
}

test "a relationship that doesn't join is explained" {
  var draft = home([("Ann", 45), ("Bo", 70), ("Cy", 22), ("Dot", 40)])
  draft.relate(1, :parent, 0)
  draft.relate(2, :child, 0)
  draft.relate(3, :sibling, 0)
  expect why_apart(draft, draft.people[1..], draft.people[..1]) == [
    "Bo is Ann’s parent, but Ann is 22 or older.",
    "Cy is Ann’s child, but is 22 or older.",
    "Dot is Ann’s brother or sister, which isn’t enough by itself.",
  ]
}

test "an even split of nights is explained by the registered address" {
  child = Person { id: 1, name: "Cy", age: 5, nights: nights(7), is_registered_here: true }
  expect nights_sentence(child, [])
    == "Cy sleeps here 7 of 14 nights, and counts here because the school or doctor has this address."
  expect nights_sentence(Person { ..child, age: 18 }, []) is none
}

test "people who share a first name are called by their whole names" {
  people = home([("Ann Lee", 60), ("Ann Ray", 30), ("Bo Ray", 30)]).people
  expect people.map(person => short_name(person, people)) == ["Ann Lee", "Ann Ray", "Bo"]
}

test "every member but the first has exactly one reason" (stages: [Stage; 6], events: List<Event>) {
  draft = generated(stages, events)
  for household in households(draft) {
    explained = why_together(draft, household).map(reason => reason.person.id)
    expect explained.sorted() == household[1..].map(person => person.id).sorted()
  }
}
