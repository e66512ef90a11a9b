// The program's rules for when two people have to be in the same household.
import ./draft { Draft }
import ./person { Person, independent_age }

// What one person is to another. Where several ties hold, the first of these is the one given.
pub type Tie = partner | child | parent | in_their_care | caregiver | shares_food

pub fn is_parent(draft: Draft, parent: Person, child: Person) -> Bool {
  draft.kin(parent.id, child.id) == :parent
}

pub fn has_parent_here(draft: Draft, child: Person) -> Bool {
  draft.people.any(person => person.lives_here() and is_parent(draft, person, child))
}

pub fn needs_caregiver(draft: Draft, child: Person) -> Bool {
  not child.is_adult() and not has_parent_here(draft, child)
}

pub fn is_caregiver(draft: Draft, adult: Person, child: Person) -> Bool {
  child.caregiver == adult.id and adult.is_adult() and needs_caregiver(draft, child)
}

pub fn are_partners(draft: Draft, a: Person, b: Person) -> Bool {
  draft.kin(a.id, b.id) == :partner or draft.kin(b.id, a.id) == :partner
}

pub fn share_food(a: Person, b: Person) -> Bool {
  a.is_adult() and b.is_adult() and a.basket is not none and a.basket == b.basket
}

// What ties `person` directly to `other`, if anything does.
pub fn tie(draft: Draft, person: Person, other: Person) -> Tie? {
  if not person.lives_here() or not other.lives_here() { return none }
  if are_partners(draft, person, other) { return :partner }
  if person.age < independent_age and is_parent(draft, other, person) { return :child }
  if other.age < independent_age and is_parent(draft, person, other) { return :parent }
  if is_caregiver(draft, other, person) { return :in_their_care }
  if is_caregiver(draft, person, other) { return :caregiver }
  if share_food(person, other) { return :shares_food }
  none
}

pub fn are_tied(draft: Draft, a: Person, b: Person) -> Bool { tie(draft, a, b) is not none }

pub proof fn ties_hold_both_ways(draft: Draft, a: Person, b: Person) {
  claim are_tied(draft, a, b) == are_tied(draft, b, a)
}
