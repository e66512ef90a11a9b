// The application is the part of the draft that's handed in.
import ./costs { CostLine, cost_lines }
import ./documents { Document }
import ./draft { Draft, has_one_order }
import ./gaps { gaps, is_finished }
import ./households { Household, households, own_household }
import ./pay { Income, Usd }
import ./person { Age, Id, Person }
import ./reasons
import ./relatives
import ./ties

part independence

pub data Member { key id: Id, name: Text, age: Age, relationship: Text, reason: Text }

// A line with no income is for someone who said that they have none.
pub data IncomeLine { person_id: Id, name: Text, income: Income? }

pub fn IncomeLine.monthly(self) -> Usd {
  if @income is some(income) { income.monthly() } else { 0 }
}

pub data Application {
  applicant: Text,
  address: Text,
  phone: Text,
  members: List<Member>,
  incomes: List<IncomeLine>,
  costs: List<CostLine>,
  documents: List<Document>,
}

pub fn Application.monthly_income(self) -> Usd {
  claim result == @incomes.sum(at_its_own_interval)

  monthly_total(@incomes)
}

pub fn monthly_total(lines: [IncomeLine]) -> Usd {
  claim result == lines.sum(at_its_own_interval)

  lines.sum(line => line.monthly())
}

spec fn at_its_own_interval(line: IncomeLine) -> Usd {
  if line.income is some(income) { pay.per_month(income.amount, income.interval) } else { 0 }
}

// There's no application until every earlier step has its answers.
pub fn prepare(draft: Draft) -> Application? {
  claim (result is not none) == is_finished(draft)
  claim (result is none) == gaps(draft).any(gap => gap.step != :application)
  claim if result is some(application) { is_only_about(application, own_household(draft)) }
  claim if result is some(application) { leaves_out_nothing(application, own_household(draft)) }
  claim if result is some(application) {
    draft.applicant() is some(applicant)
      and is_true_of(application, draft, applicant, own_household(draft))
  }

  if gaps(draft).any(gap => gap.step != :application) { return none }
  household = own_household(draft)
  applicant = try household.first_where(member => draft.is_applicant(member))
  prove household[0] == applicant
  fill_in(draft, applicant, household)
}

// Nobody under 22 is left off because nothing was said. If a member is old enough to be their
// parent, the draft says how the two are related, or rules that member out, or names another
// parent.
pub proof fn nobody_is_left_off_unasked(draft: Draft, young: Person, member: Person) {
  require prepare(draft) is not none
  require draft.people.has(young) and young.lives_here() and young.age < 22
  require own_household(draft).has(member) and member.age >= max(12, young.age + 1)
  claim own_household(draft).has(young)
    or (draft.kin(member.id, young.id) is some(kin) and kin != :parent)
    or young.not_parents.has(member.id)
    or any other in draft.people {
      draft.kin(other.id, young.id) == :parent and not own_household(draft).has(other)
    }

  prove draft.applicant() is some(applicant)
    and own_household(draft).has(applicant)
    and gaps.is_placed(draft, young, applicant)

  households.no_tie_leaves_a_household(draft, own_household(draft))
  prove every parent in own_household(draft) {
    if draft.kin(parent.id, young.id) == :parent { own_household(draft).has(young) }
  }
}

// No member, income or proof belongs to anyone else, and no income to a child who isn't counted.
spec fn is_only_about(application: Application, household: [Person]) -> Bool {
  (every member in application.members {
    any person in household { person.id == member.id and person.name == member.name }
  })
    and (every line in application.incomes { is_counted(line, household) })
    and (every document in application.documents {
      any person in household { person.id == document.person_id }
    })
}

spec fn is_counted(line: IncomeLine, household: [Person]) -> Bool {
  any person in household {
    person.is_earner()
      and person.id == line.person_id
      and person.name == line.name
      and match line.income {
        some(income) => person.incomes.has(income)
        none => person.has_no_income and person.incomes.is_empty()
      }
  }
}

// Every member is there, and every earner is in the income table. So is each income that counts, or
// answer of none, exactly once.
spec fn leaves_out_nothing(application: Application, household: [Person]) -> Bool {
  application.members.map(member => member.id) == household.map(person => person.id)
    and application.incomes.map(line => (line.person_id, line.income))
      == household.flat_map(declared_by)
    and has_every_earner(application.incomes, household)
}

spec fn has_every_earner(lines: [IncomeLine], household: [Person]) -> Bool {
  every person in household {
    if person.is_earner() {
      any line in lines { line.person_id == person.id }
    }
  }
}

spec fn declared_by(person: Person) -> [(Id, Income?)] {
  if not person.is_earner() { return [] }
  if person.incomes.size > 0 {
    return person.incomes.map(income => (person.id, some(income)))
  }

  if person.has_no_income { [(person.id, none)] } else { [] }
}

spec fn is_true_of(
  application: Application,
  draft: Draft,
  applicant: Person,
  household: [Person],
) -> Bool {
  application.applicant == applicant.name
    and application.address == draft.address.trim()
    and application.phone == draft.phone.trim()
    and costs.are_the_costs(application.costs, draft.costs, household)
    and documents.are_the_proofs(application.documents, applicant, household, application.costs)
    and application.members.size == household.size
    and every at, member in application.members {
      describes(member, household[at], applicant, draft, household)
    }
}

// Only the applicant is called that. Anyone else has their relationship to the applicant, the right
// way round, and a reason that starts with a tie of theirs that does hold.
spec fn describes(
  member: Member,
  person: Person,
  applicant: Person,
  draft: Draft,
  household: [Person],
) -> Bool {
  if (member.id, member.name, member.age) != (person.id, person.name, person.age) { return false }
  if person == applicant {
    return member.relationship == "Applicant" and member.reason == "Is applying."
  }

  draft.kin(person.id, applicant.id) is some(kin)
    and member.relationship == kin.label
    and any link: reasons.Reason {
      link.person == person
        and reasons.is_true(link, draft, household)
        and member.reason.starts_with(link.sentence(household))
    }
}

fn fill_in(draft: Draft, applicant: Person, household: Household) -> Application {
  proved require household.first() == applicant
  proved require every person in household {
    person == applicant or draft.kin(person.id, applicant.id) is not none
  }

  proved require households(draft).has(household)
  proved require every person in household { gaps.has_told_income(person) }
  claim is_true_of(result, draft, applicant, household)
  claim is_only_about(result, household) and leaves_out_nothing(result, household)

  links = reasons.why_together(draft, household)
  proof reasons.every_member_is_explained(draft, household)
  claimed = cost_lines(draft.costs, household)
  Application {
    applicant: applicant.name,
    address: draft.address.trim(),
    phone: draft.phone.trim(),
    members: household.map(person => Member {
      id: person.id,
      name: person.name,
      age: person.age,
      relationship: draft.kin(person.id, applicant.id)?.label else "Applicant",
      reason: why_counted(person, links, household),
    }),
    incomes: income_lines(household),
    costs: claimed,
    documents: documents.to_bring(applicant, household, claimed),
  }
}

// This is given only the household, so its sentences can't mention anyone else.
fn why_counted(person: Person, links: [reasons.Reason], household: [Person]) -> Text {
  link = links.first_where(each => each.person.id == person.id) else return "Is applying."
  tie = link.sentence(household)
  nights = reasons.nights_sentence(person, household) else return tie
  "{tie} {nights}"
}

pub fn income_lines(household: [Person]) -> List<IncomeLine> {
  claim every line in result { is_counted(line, household) }
  claim result.map(line => (line.person_id, line.income)) == household.flat_map(declared_by)
  claim if household.all(gaps.has_told_income) { has_every_earner(result, household) }

  var lines = List<IncomeLine>()
  for person in household { lines.append(lines_for(person)) }
  lines
}

fn lines_for(person: Person) -> List<IncomeLine> {
  claim result.map(line => (line.person_id, line.income)) == declared_by(person)

  if not person.is_earner() { return [] }
  line = IncomeLine { person_id: person.id, name: person.name, income: none }
  if person.has_no_income and person.incomes.is_empty() { return [line] }
  person.incomes.map(income => IncomeLine { ..line, income })
}
