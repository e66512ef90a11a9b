// The proofs that a household has to bring with its application.
import ./pay { Income, Interval }
import ./person { Id, Person, nights_in_fortnight }

pub data Document { person_id: Id, title: Text, hint: Text }

pub fn to_bring(applicant: Person, household: [Person]) -> List<Document> {
  proved require household.has(applicant)
  claim every document in result {
    any member in household { member.id == document.person_id }
  }

  var documents: List<Document> = [
    about(applicant, "Photo ID for {applicant.name}", "A driver’s license, ID card or passport."),
    about(applicant, "Proof of your address", "A lease, a utility bill or an official letter."),
  ]

  for member in household { documents.append(for_member(member)) }
  documents
}

fn for_member(member: Person) -> List<Document> {
  claim every document in result { document.person_id == member.id }

  var documents = List<Document>()
  if for_nights(member) is some(document) { documents.push(document) }
  if member.is_asked_about_school() and member.is_in_school == true {
    documents.push(
      about(member, "Proof that {member.name} is in school", "A student card or a report card.")
    )
  }

  if member.is_earner() {
    for income in member.incomes {
      documents.push(about(member, "{income.title()} for {member.name}", income_hint(income)))
    }
  }

  documents
}

// Only a child who has another home needs proof that this is the one that counts.
fn for_nights(child: Person) -> Document? {
  if child.is_adult() or child.nights_here() == nights_in_fortnight { return none }
  hint = if child.splits_nights_evenly() {
    "A letter from the school or doctor that shows this address."
  } else {
    "A custody order, a written agreement or a calendar of nights."
  }

  about(child, "Proof that {child.name} lives here", hint)
}

fn income_hint(income: Income) -> Text {
  match income.source {
    :job => pay_stubs(income.interval)
    :own_business => "Last year’s tax return, or three months of records."
    :pension | :unemployment | :disability => "The award letter or the latest statement."
    :child_support => "The support order or a record of payments."
    :other => "A statement or letter that shows the amount."
  }
}

// These cover at least a month, which two stubs of two weeks each do not.
table pay_stubs(interval: Interval) -> Str {
  :weekly                           => "The last 5 pay stubs."
  :every_two_weeks                  => "The last 3 pay stubs."
  :twice_a_month                    => "The last 2 pay stubs."
  :monthly or :quarterly or :yearly => "The latest pay stub."
}

fn about(person: Person, title: Str, hint: Str) -> Document {
  Document { person_id: person.id, title, hint }
}
