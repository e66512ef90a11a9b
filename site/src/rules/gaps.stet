// The steps of the form, and the questions that each still needs answered.
import ./draft { Draft }
import ./households { own_household }
import ./kin { Kin }
import ./person { Person, adult_age }
import ./reasons { short_name }
import ./relatives
import ./ties

pub table Step | label: Str {
  people       | "People"
  nights       | "Nights"
  family       | "Family"
  meals        | "Meals"
  households   | "Households"
  income       | "Income"
  costs        | "Costs"
  application  | "Application"
}

pub fn Step.is_before(self, other: Step) -> Bool { Int(self) < Int(other) }

pub data Gap { step: Step, question: Text }

// A relationship that the two people's ages rule out.
pub data Misfit { person: Person, kin: Kin, other: Person }

// An adult is applying, and every answer that decides the households has been given.
pub spec fn is_settled(draft: Draft) -> Bool {
  draft.applicant() is some(applicant)
    and applicant.age >= 18
    and ages_fit(draft)
    and every person in draft.people { is_placed(draft, person, applicant) }
}

pub spec fn is_placed(draft: Draft, person: Person, applicant: Person) -> Bool {
  if person.age < 18
      and (person.nights is none
        or (person.nights_here() == 7 and person.is_registered_here is none)) {
    return false
  }

  if not person.lives_here() or person.id == applicant.id { return true }
  if draft.kin(person.id, applicant.id) is none { return false }
  if not relatives.has_told_parents(draft, person, applicant) { return false }
  if person.age >= 18 {
    return person.shops_alone or any other in draft.people {
      other.id != person.id and ties.rule_holds(:shares_food, draft, person, other)
    }
  }

  any other in draft.people {
    (other.lives_here() and draft.kin(other.id, person.id) == :parent)
      or (other.age >= 18 and person.caregiver == other.id)
  }
}

pub spec fn ages_fit(draft: Draft) -> Bool {
  every a in draft.people {
    every b in draft.people {
      if a.lives_here() and b.lives_here() { pair_fits(draft, a, b) }
    }
  }
}

pub spec fn pair_fits(draft: Draft, a: Person, b: Person) -> Bool {
  if draft.kin(a.id, b.id) is some(kin) { kin.fits_ages(a, b) } else { true }
}

// It's known whether this person's income counts, and if it does, they've listed it or said that
// they have none.
pub spec fn has_told_income(person: Person) -> Bool {
  if 16 <= person.age <= 17 and person.is_in_school is none { return false }
  not person.is_earner() or person.incomes.size > 0 or person.has_no_income
}

pub spec fn is_finished(draft: Draft) -> Bool {
  is_settled(draft) and every member in own_household(draft) { has_told_income(member) }
}

// Income isn't asked about until it's known who is in the household.
pub fn gaps(draft: Draft) -> List<Gap> {
  claim result.any(gap => gap.step.is_before(:households)) == not is_settled(draft)
  claim result.any(gap => gap.step != :application) == not is_finished(draft)
  claim if result.any(gap => gap.step == :income) { is_settled(draft) }

  var found = grouping_gaps(draft)
  if found.is_empty() {
    found = own_household(draft).filter_map(member => income_gap(draft, member))
  }

  if draft.address.is_blank() {
    found.push(Gap { step: :application, question: "What is your address?" })
  }

  found
}

fn grouping_gaps(draft: Draft) -> List<Gap> {
  claim result.is_empty() == is_settled(draft)
  claim every gap in result { gap.step.is_before(:households) }

  applicant = draft.applicant() else return [Gap { step: :people, question: "Who is applying?" }]
  if not applicant.is_adult() {
    return [Gap { step: :people, question: "Are you {adult_age} or older?" }]
  }

  unanswered = draft.in_order().flat_map(person => gaps_about(draft, person, applicant))
  doubtful = misfits(draft).map(misfit => Gap { step: :family, question: misfit.question(draft) })
  (unanswered + doubtful).sorted_by(gap => Int(gap.step))
}

// What has to be known about a person before they can be placed in a household.
pub fn gaps_about(draft: Draft, person: Person, applicant: Person) -> List<Gap> {
  claim result.is_empty() == is_placed(draft, person, applicant)
  claim every gap in result { gap.step.is_before(:households) }

  name = short_name(person, draft.people)
  var found = List<Gap>()
  if nights_question(person, name) is some(question) { found.push(Gap { step: :nights, question }) }
  if not person.lives_here() or person.id == applicant.id { return found }

  if draft.kin(person.id, applicant.id) is none {
    found.push(Gap { step: :family, question: "How is {name} related to you?" })
  }

  if relatives.needs_answer_on_parents(draft, person, applicant) {
    found.push(Gap { step: :family, question: parents_question(name) })
  }

  if ties.needs_caregiver(draft, person)
      and not draft.people.any(adult => ties.is_caregiver(draft, adult, person)) {
    found.push(Gap { step: :family, question: "Who looks after {name}?" })
  }

  if person.is_adult() and not person.shops_alone and not ties.shops_with_anyone(draft, person) {
    found.push(Gap { step: :meals, question: "Who does {name} buy food with?" })
  }

  found
}

pub fn parents_question(name: Str) -> Text { "Is anyone else here {name}’s parent or stepparent?" }

fn nights_question(person: Person, name: Str) -> Text? {
  if person.is_adult() { return none }
  if person.nights is none { return "Which nights does {name} sleep here?" }
  if person.splits_nights_evenly() and person.is_registered_here is none {
    return "Does {name}’s school or doctor have this address?"
  }

  none
}

fn income_gap(draft: Draft, member: Person) -> Gap? {
  claim if result is some(gap) {
    gap.step == :income and not has_told_income(member)
  } else {
    has_told_income(member)
  }

  name = short_name(member, draft.people)
  if member.is_asked_about_school() and member.is_in_school is none {
    return Gap { step: :income, question: "Is {name} in school?" }
  }

  if member.is_earner() and member.incomes.is_empty() and not member.has_no_income {
    return Gap { step: :income, question: "Does {name} have any income?" }
  }

  none
}

pub fn misfits(draft: Draft) -> List<Misfit> {
  claim result.is_empty() == ages_fit(draft)

  misfits_among(draft, draft.in_order().filter(person => person.lives_here()))
}

fn misfits_among(draft: Draft, people: [Person]) -> List<Misfit> {
  claim result.is_empty() == all_fit(draft, people)

  var found = List<Misfit>()
  for at, person in people { found.append(misfits_with(draft, person, people[..at])) }

  found
}

spec fn all_fit(draft: Draft, people: [Person]) -> Bool {
  every a in people {
    every b in people { pair_fits(draft, a, b) }
  }
}

fn misfits_with(draft: Draft, person: Person, others: [Person]) -> List<Misfit> {
  claim result.is_empty() == every other in others {
    pair_fits(draft, person, other) and pair_fits(draft, other, person)
  }

  others.filter_map(other => {
    kin = try draft.kin(person.id, other.id)
    if kin.fits_ages(person, other) { none } else { Misfit { person, kin, other } }
  })
}

pub fn Misfit.question(self, draft: Draft) -> Text {
  (name, other) = (short_name(@person, draft.people), short_name(@other, draft.people))
  "Is {name}, {@person.age}, really the {@kin.noun()} of {other}, {@other.age}?"
}
