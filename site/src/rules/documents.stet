// The proofs that a household has to bring with its application.
import ./costs { CostLine, member_of }
import ./pay { Income, Interval }
import ./person { Id, Person, nights_in_fortnight }

pub type Subject = identity | address | nights | school | income(Income) | cost(CostLine)
pub data Document { person_id: Id, subject: Subject, title: Text, hint: Text }

pub fn to_bring(applicant: Person, household: [Person], claimed: [CostLine]) -> List<Document> {
  proved require household.has(applicant)
  proved require every line in claimed {
    any member in household { member.id == line.cost.payer }
  }

  claim every document in result {
    any member in household { member.id == document.person_id }
  }

  claim are_the_proofs(result, applicant, household, claimed)

  var documents: List<Document> = [about(applicant, :identity), about(applicant, :address)]
  for member in household { documents.append(for_member(member)) }
  documents + claimed.map(line => about(member_of(household, line.cost.payer), :cost(line)))
}

// The list has each proof that's needed, once, and no other.
pub spec fn are_the_proofs(
  documents: [Document],
  applicant: Person,
  household: [Person],
  claimed: [CostLine],
) -> Bool {
  documents.map(document => (document.person_id, document.subject))
    == [(applicant.id, Subject.identity), (applicant.id, Subject.address)]
      + household.flat_map(needed_from)
      + claimed.map(line => (line.cost.payer, Subject.cost(line)))
}

spec fn needed_from(member: Person) -> [(Id, Subject)] {
  has_another_home = member.age < 18 and member.nights_here() != 14
  is_student = 16 <= member.age <= 17 and member.is_in_school == true
  (if has_another_home { [(member.id, Subject.nights)] } else { [] })
    + (if is_student { [(member.id, Subject.school)] } else { [] })
    + (if member.is_earner() {
      member.incomes.map(income => (member.id, Subject.income(income)))
    } else {
      []
    })
}

fn for_member(member: Person) -> List<Document> {
  claim every document in result { document.person_id == member.id }
  claim result.map(document => (document.person_id, document.subject)) == needed_from(member)

  var documents = List<Document>()

  // Only a child who has another home needs proof that this is the one that counts.
  if not member.is_adult() and member.nights_here() != nights_in_fortnight {
    documents.push(about(member, :nights))
  }

  if member.is_asked_about_school() and member.is_in_school == true {
    documents.push(about(member, :school))
  }

  if member.is_earner() {
    for income in member.incomes { documents.push(about(member, :income(income))) }
  }

  documents
}

fn about(person: Person, subject: Subject) -> Document {
  Document {
    person_id: person.id,
    subject,
    title: title_of(subject, person.name),
    hint: hint_for(subject, person),
  }
}

fn title_of(subject: Subject, name: Str) -> Text {
  match subject {
    :identity => "Photo ID for {name}"
    :address => "Proof of your address"
    :nights => "Proof that {name} lives here"
    :school => "Proof that {name} is in school"
    :income(income) => "{income.title()} for {name}"
    :cost(line) => "{costs.title(line.cost.kind, line.child)}, paid by {name}"
  }
}

fn hint_for(subject: Subject, person: Person) -> Text {
  match subject {
    :identity => "A driver’s license, ID card or passport."
    :address => "A lease, a utility bill or an official letter."
    :nights if person.splits_nights_evenly() =>
      "A letter from the school or doctor that shows this address."
    :nights => "A custody order, a written agreement or a calendar of nights."
    :school => "A student card or a report card."
    :income(income) => income_hint(income)
    :cost(_) => "A lease, bill or receipt that shows the amount."
  }
}

fn income_hint(income: Income) -> Text {
  match income.source {
    :job => pay_stubs(income.interval)
    :own_business => "Last year’s tax return, or three months of records."
    :social_security | :pension | :unemployment | :disability =>
      "The award letter or the latest statement."
    :child_support => "The support order or a record of payments."
    :other => "A statement or letter that shows the amount."
  }
}

// These cover at least a month, which two stubs of two weeks each do not.
table pay_stubs(interval: Interval) -> Str {
  :weekly                           => "The last 5 pay stubs."
  :every_two_weeks                  => "The last 3 pay stubs."
  :twice_a_month                    => "The last 2 pay stubs."
  :monthly or :quarterly or :yearly => "The latest pay stub."
}
