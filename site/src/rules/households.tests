import ./draft { shuffled }
import ./samples { Event, Stage, generated, home, nights }

fn grouped(draft: Draft) -> List<Text> {
  households(draft).map(household => household.map(person => person.name).join(" "))
}

test "an empty draft has no households" { expect households(Draft()).is_empty() }

test "partners are one household even if they shop apart, and siblings aren't" {
  var draft = home([("Ann", 40), ("Bo", 39), ("Cy", 38)])
  for id in 0..3 { draft.shop_alone(id) }
  draft.relate(1, :partner, 0)
  draft.relate(2, :sibling, 0)
  expect grouped(draft) == ["Ann Bo", "Cy"]
}

test "a child is with their parent until 22" {
  var draft = home([("Ann", 50), ("Bo", 22), ("Cy", 21)])
  draft.relate(1, :child, 0)
  draft.relate(2, :child, 0)
  expect grouped(draft) == ["Ann Cy", "Bo"]
}

test "a child joins two parents who aren't a couple" {
  var draft = home([("Ann", 40), ("Bo", 39), ("Cy", 5)])
  draft.relate(2, :child, 0)
  draft.relate(2, :child, 1)
  expect grouped(draft) == ["Ann Bo Cy"]

  // A child who only visits is in no household here, and joins nobody.
  draft.update(2, child => child.nights = nights(4))
  expect grouped(draft) == ["Ann", "Bo"]
}

test "a caregiver counts only while no parent lives here" {
  var draft = home([("Ann", 60), ("Bo", 30), ("Cy", 5)])
  draft.update(2, child => child.caregiver = 0)
  expect grouped(draft) == ["Ann Cy", "Bo"]
  draft.relate(1, :parent, 2)
  expect grouped(draft) == ["Ann", "Bo Cy"]
}

test "ties form chains" {
  var draft = home([("Ann", 60), ("Bo", 50), ("Cy", 40), ("Dot", 19), ("Eve", 18)])
  draft.shop_with(1, 0)
  draft.relate(2, :partner, 1)
  draft.relate(3, :child, 2)
  expect grouped(draft) == ["Ann Bo Cy Dot", "Eve"]
}

// Rules 2 to 5 again, as README.md words them, with nothing shared with ties.stet.
fn model_joins(draft: Draft, a: Person, b: Person) -> Bool {
  residents = draft.people.filter(person => person.lives_here())
  if not residents.has(a) or not residents.has(b) { return false }
  parents = residents.filter(person => draft.kin(a.id, person.id) == :child)

  a == b
    or draft.kin(a.id, b.id) == :partner
    or (a.age <= 21 and parents.has(b))
    or (a.age <= 17 and b.age >= 18 and parents.is_empty() and a.caregiver == b.id)
    or (a.age >= 18 and b.age >= 18 and a.basket is some(basket) and b.basket == basket)
}

test "households match a slow model" (stages: [Stage; 6], events: List<Event>) {
  draft = generated(stages, events)
  people = draft.people
  var joined =
    people.map(a => people.map(b => model_joins(draft, a, b) or model_joins(draft, b, a)))
  for via in 0..people.size {
    for a in 0..people.size {
      for b in 0..people.size {
        joined[a][b] = joined[a][b] or (joined[a][via] and joined[via][b])
      }
    }
  }

  found = households(draft)
  for a in 0..people.size {
    for b in 0..people.size {
      expect found.any(group => group.has(people[a]) and group.has(people[b])) == joined[a][b]
    }
  }
}

test "households are listed in the same order, however people were entered" (
  stages: [Stage; 6],
  events: List<Event>,
  seed: u32,
) {
  draft = generated(stages, events)
  expect households(shuffled(draft, seed)) == households(draft)
}
