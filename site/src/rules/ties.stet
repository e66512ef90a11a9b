// The program's rules for when two people have to be in the same household.
import ./draft { Draft }
import ./person { Person, independent_age }

// What one person is to another. Where several ties hold, the first of these is the one given.
pub type Tie = partner | child | parent | in_their_care | caregiver | shares_food

// Rules 2 to 5 as README.md words them. All that this shares with the code below is `lives_here`,
// whose own claims state rule 1.
pub spec fn rule_holds(kind: Tie, draft: Draft, person: Person, other: Person) -> Bool {
  kin = draft.relationships.get((person.id, other.id))
  person.lives_here() and other.lives_here() and match kind {
    :partner => kin == :partner
    :child => kin == :child and person.age < 22
    :parent => kin == :parent and other.age < 22
    :in_their_care => is_in_care_of(draft, person, other)
    :caregiver => is_in_care_of(draft, other, person)
    :shares_food => person.age >= 18
      and other.age >= 18
      and person.basket is some(basket)
      and other.basket == basket
  }
}

spec fn is_in_care_of(draft: Draft, child: Person, adult: Person) -> Bool {
  child.age < 18
    and adult.age >= 18
    and child.caregiver == adult.id
    and every person in draft.people {
      if person.lives_here() { draft.relationships.get((person.id, child.id)) != :parent }
    }
}

pub fn is_parent(draft: Draft, parent: Person, child: Person) -> Bool {
  draft.kin(parent.id, child.id) == :parent
}

pub fn has_parent_here(draft: Draft, child: Person) -> Bool {
  draft.people.any(person => person.lives_here() and is_parent(draft, person, child))
}

pub fn needs_caregiver(draft: Draft, child: Person) -> Bool {
  not child.is_adult() and not has_parent_here(draft, child)
}

pub fn is_caregiver(draft: Draft, adult: Person, child: Person) -> Bool {
  child.caregiver == adult.id and adult.is_adult() and needs_caregiver(draft, child)
}

pub fn are_partners(draft: Draft, a: Person, b: Person) -> Bool {
  draft.kin(a.id, b.id) == :partner or draft.kin(b.id, a.id) == :partner
}

pub fn share_food(a: Person, b: Person) -> Bool {
  a.is_adult() and b.is_adult() and a.basket is not none and a.basket == b.basket
}

pub fn shops_with_anyone(draft: Draft, person: Person) -> Bool {
  draft.people.any(other => other.id != person.id and share_food(person, other))
}

// What ties `person` directly to `other`, if anything does.
pub fn tie(draft: Draft, person: Person, other: Person) -> Tie? {
  claim if result is some(found) { rule_holds(found, draft, person, other) }
  claim every kind: Tie {
    if rule_holds(kind, draft, person, other) { result is some(found) and Int(found) <= Int(kind) }
  }

  if not person.lives_here() or not other.lives_here() { return none }
  if are_partners(draft, person, other) { return :partner }
  if person.age < independent_age and is_parent(draft, other, person) { return :child }
  if other.age < independent_age and is_parent(draft, person, other) { return :parent }
  if is_caregiver(draft, other, person) { return :in_their_care }
  if is_caregiver(draft, person, other) { return :caregiver }
  if share_food(person, other) { return :shares_food }
  none
}

pub fn are_tied(draft: Draft, a: Person, b: Person) -> Bool { tie(draft, a, b) is not none }

pub proof fn ties_hold_both_ways(draft: Draft, a: Person, b: Person) {
  claim are_tied(draft, a, b) == are_tied(draft, b, a)
}

pub spec fn have_same_ties(people: [Person], draft: Draft, other: Draft) -> Bool {
  every a in people {
    every b in people { tie(draft, a, b) == tie(other, a, b) }
  }
}
