// Explains each grouping: why people are together, and why others are apart.
import ./draft { Draft }
import ./households { Household, households }
import ./person { Id, Person, independent_age, nights_in_fortnight }
import ./ties { Tie }

// `person` is in the household because of their tie to `other`.
pub data Reason { person: Person, tie: Tie, other: Person }

// A reason for each member but the first. Each ties someone new to someone who's already explained,
// so that together they read as a chain from the first member. Family ties come before food.
pub fn why_together(draft: Draft, household: [Person]) -> List<Reason> {
  claim every reason in result { is_true(reason, draft, household) }
  claim if household.first() is some(first) {
    is_chain(first.id, result) and follows_every_tie(first.id, result, draft, household)
  }

  first = household.first() else return []
  chain_from(first.id, all_reasons(draft, household))
}

pub spec fn is_explained(id: Id, first: Id, reasons: [Reason]) -> Bool {
  id == first or any reason in reasons { reason.person.id == id }
}

// Nobody is explained twice, and no two people are explained by each other.
pub spec fn is_chain(first: Id, reasons: [Reason]) -> Bool {
  every at, reason in reasons {
    is_explained(reason.other.id, first, reasons[..at])
      and not is_explained(reason.person.id, first, reasons[..at])
  }
}

spec fn follows_every_tie(first: Id, reasons: [Reason], draft: Draft, household: [Person]) -> Bool {
  every person in household {
    every other in household {
      if ties.are_tied(draft, person, other) and is_explained(other.id, first, reasons) {
        is_explained(person.id, first, reasons)
      }
    }
  }
}

pub proof fn every_member_is_explained(draft: Draft, household: Household) {
  require households(draft).has(household)
  claim if why_together(draft, household) returns reasons {
    every member in household { is_explained(member.id, household[0].id, reasons) }
  }

  if why_together(draft, household) returns reasons {
    households.cannot_be_split(
      draft,
      household,
      household.filter(member => is_explained(member.id, household[0].id, reasons)),
    )
  }
}

pub proof fn same_ties_give_same_reasons(draft: Draft, other: Draft, household: Household) {
  require ties.have_same_ties(household, draft, other)
  require why_together(draft, household) returns _ and why_together(other, household) returns _
  claim why_together(draft, household) == why_together(other, household)

  prove every a in household {
    household.filter_map(b => reason_for(draft, a, b))
      == household.filter_map(b => reason_for(other, a, b))
  }
}

fn chain_from(first: Id, candidates: [Reason]) -> List<Reason> {
  claim every reason in result { candidates.has(reason) }
  claim is_chain(first, result)
  claim every reason in candidates {
    if is_explained(reason.other.id, first, result) {
      is_explained(reason.person.id, first, result)
    }
  }

  var reasons = List<Reason>(), explained = Set.of([first])
  loop {
    invariant every id: Id { explained.has(id) == is_explained(id, first, reasons) }
    invariant is_chain(first, reasons)

    next = candidates
        .filter(reason => explained.has(reason.other.id) and not explained.has(reason.person.id))
        .min_by(reason => Int(reason.tie))
      else return reasons
    explained.add(next.person.id)
    reasons.push(next)
  }
}

pub spec fn is_true(reason: Reason, draft: Draft, household: [Person]) -> Bool {
  household.has(reason.person)
    and household.has(reason.other)
    and ties.tie(draft, reason.person, reason.other) == reason.tie
}

fn all_reasons(draft: Draft, household: [Person]) -> List<Reason> {
  claim every reason in result { is_true(reason, draft, household) }
  claim every person in household {
    every other in household {
      if ties.tie(draft, person, other) is some(tie) { result.has(Reason { person, tie, other }) }
    }
  }

  claim result == reasons_between(draft, household, household)

  household.flat_map(person => household.filter_map(other => reason_for(draft, person, other)))
}

spec fn reasons_between(draft: Draft, people: [Person], others: [Person]) -> [Reason] {
  people.flat_map(person => others.filter_map(other => reason_for(draft, person, other)))
}

fn reason_for(draft: Draft, person: Person, other: Person) -> Reason? {
  Reason { person, tie: try ties.tie(draft, person, other), other }
}

// A person's first name, or their whole name if someone else among `people` shares it.
pub fn short_name(person: Person, people: [Person]) -> Text {
  first = first_name(person)
  is_shared =
    people.any(other => other.id != person.id and first_name(other).equals_no_case_ascii(first))
  if is_shared { person.name } else { first }
}

fn first_name(person: Person) -> Text { person.name.cut(' ').0 }

pub fn Reason.sentence(self, people: [Person]) -> Text {
  (name, other) = (short_name(@person, people), short_name(@other, people))
  fact = match @tie {
    :partner => "{name} and {other} are a couple"
    :child => "{name} is under {independent_age} and lives with a parent, {other}"
    :parent => "{name} is a parent of {other}, who is under {independent_age}"
    :in_their_care => "{name} has no parent here and is in {other}’s care"
    :caregiver => "{name} looks after {other}, who has no parent here"
    :shares_food => "{name} buys food with {other}"
  }

  if @overrides_meals() {
    "{fact}. That counts even though they buy food separately."
  } else {
    "{fact}."
  }
}

fn Reason.overrides_meals(self) -> Bool {
  @person.is_adult() and @other.is_adult() and not ties.share_food(@person, @other)
}

// Why someone isn't a member, as words to follow their name.
pub fn why_outside(person: Person, household: [Person]) -> Text? {
  if not person.lives_here() { return "counts at another home" }
  if household.has(person) { none } else { "is in a separate household" }
}

// Why `others` aren't part of `household`. It names each relationship that could be mistaken for a
// tie between the two.
pub fn why_apart(draft: Draft, others: [Person], household: [Person]) -> List<Text> {
  others.flat_map(person => household.filter_map(member => why_not_tied(draft, person, member)))
}

fn why_not_tied(draft: Draft, person: Person, member: Person) -> Text? {
  kin = try draft.kin(person.id, member.id)
  (name, other) = (short_name(person, draft.people), short_name(member, draft.people))
  match kin {
    :child => "{name} is {other}’s child, but is {independent_age} or older."
    :parent => "{name} is {other}’s parent, but {other} is {independent_age} or older."
    else => "{name} is {other}’s {kin.noun()}, which isn’t enough by itself."
  }
}

// What a child's nights decide. It's none for an adult, and for a child who's always here.
pub fn nights_sentence(child: Person, people: [Person]) -> Text? {
  nights = try child.nights_here()
  if child.is_adult() or nights == nights_in_fortnight { return none }

  stays = "{short_name(child, people)} sleeps here {nights} of {nights_in_fortnight} nights"
  match (child.splits_nights_evenly(), child.lives_here()) {
    (false, true) => "{stays}, which is more than half, and so counts here."
    (false, false) => "{stays}, which is less than half, and so counts at another home."
    (true, true) => "{stays}, and counts here because the school or doctor has this address."
    (true, false) => "{stays}, and counts at the address that the school or doctor has."
  }
}
