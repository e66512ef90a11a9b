// The steps of the form, and the questions that each still needs answered.
import ./draft { Draft }
import ./households { own_household }
import ./kin { Kin }
import ./person { Person, adult_age }
import ./reasons { short_name }
import ./ties

pub table Step | label: Str {
  people       | "People"
  nights       | "Nights"
  family       | "Family"
  meals        | "Meals"
  households   | "Households"
  income       | "Income"
  application  | "Application"
}

pub fn Step.is_before(self, other: Step) -> Bool { Int(self) < Int(other) }

pub data Gap { step: Step, question: Text }

// A relationship that the two people's ages rule out.
pub data Misfit { person: Person, kin: Kin, other: Person }

// Income isn't asked about until it's known who is in the household.
pub fn gaps(draft: Draft) -> List<Gap> {
  var found = grouping_gaps(draft)
  if found.is_empty() {
    found = own_household(draft).filter_map(member => income_gap(draft, member))
  }

  if draft.address.is_blank() {
    found.push(Gap { step: :application, question: "What is your address?" })
  }

  found
}

fn grouping_gaps(draft: Draft) -> List<Gap> {
  applicant = draft.applicant() else return [Gap { step: :people, question: "Who is applying?" }]
  if not applicant.is_adult() {
    return [Gap { step: :people, question: "Are you {adult_age} or older?" }]
  }

  unanswered = draft.in_order().flat_map(person => gaps_about(draft, person, applicant))
  doubtful = misfits(draft).map(misfit => Gap { step: :family, question: misfit.question(draft) })
  (unanswered + doubtful).sorted_by(gap => Int(gap.step))
}

// What has to be known about a person before they can be placed in a household.
pub fn gaps_about(draft: Draft, person: Person, applicant: Person) -> List<Gap> {
  name = short_name(person, draft.people)
  var found = List<Gap>()
  if nights_question(person, name) is some(question) { found.push(Gap { step: :nights, question }) }
  if not person.lives_here() or person.id == applicant.id { return found }

  if draft.kin(person.id, applicant.id) is none {
    found.push(Gap { step: :family, question: "How is {name} related to you?" })
  }

  if ties.needs_caregiver(draft, person)
      and not draft.people.any(adult => ties.is_caregiver(draft, adult, person)) {
    found.push(Gap { step: :family, question: "Who looks after {name}?" })
  }

  if person.is_adult() and person.basket is none {
    found.push(Gap { step: :meals, question: "Who does {name} buy food with?" })
  }

  found
}

fn nights_question(person: Person, name: Str) -> Text? {
  if person.is_adult() { return none }
  if person.nights is none { return "Which nights does {name} sleep here?" }
  if person.splits_nights_evenly() and person.is_registered_here is none {
    return "Does {name}’s school or doctor have this address?"
  }

  none
}

fn income_gap(draft: Draft, member: Person) -> Gap? {
  name = short_name(member, draft.people)
  if member.is_asked_about_school() and member.is_in_school is none {
    return Gap { step: :income, question: "Is {name} in school?" }
  }

  if member.is_earner() and member.incomes.is_empty() and not member.has_no_income {
    return Gap { step: :income, question: "Does {name} have any income?" }
  }

  none
}

pub fn misfits(draft: Draft) -> List<Misfit> {
  residents = draft.in_order().filter(person => person.lives_here())
  var found = List<Misfit>()
  for at, person in residents {
    for other in residents[..at] {
      kin = draft.kin(person.id, other.id) else continue
      if not kin.fits_ages(person, other) { found.push(Misfit { person, kin, other }) }
    }
  }

  found
}

pub fn Misfit.question(self, draft: Draft) -> Text {
  (name, other) = (short_name(@person, draft.people), short_name(@other, draft.people))
  "Is {name}, {@person.age}, really the {@kin.noun()} of {other}, {@other.age}?"
}
