import ./bills
import ./costs { Cost, Whole }
import ./draft { shuffled }
import ./example
import ./samples { Event, Stage, completed, generated, home, job, nights }

fn prepared(draft: Draft) -> Application {
  prepare(draft) else panic("every question has an answer")
}

test "the example's application has five members, three incomes and one answer of none" {
  application = prepared(example.draft())
  expect application.members.map(member => "{member.name}: {member.relationship}") == [
    "Dana Okafor: Applicant",
    "Ruth Okafor: Parent or stepparent",
    "Luis Ortega: Spouse or partner",
    "Nia Okafor: Child or stepchild",
    "Leo Okafor: Child or stepchild",
  ]
  expect application.incomes.map(line => line.monthly()) == [1950, 640, 1800, 0]
  expect application.monthly_income() == 4390
}

test "the example's proofs follow its answers" {
  expect prepared(example.draft()).documents[2..].map(it => "{it.title}: {it.hint}") == [
    "Job (Millbrook Clinic) for Dana Okafor: The last 3 pay stubs.",
    "Pension for Ruth Okafor: The award letter or the latest statement.",
    "Job (Harbor Bakery) for Luis Ortega: The last 2 pay stubs.",
    "Proof that Leo Okafor lives here: A custody order, a written agreement or a calendar of nights.",
    "Rent or mortgage, paid by Dana Okafor: A lease, bill or receipt that shows the amount.",
    "Child care for Leo Okafor, paid by Luis Ortega: A lease, bill or receipt that shows the amount.",
  ]
}

test "there's no application while a question is open" {
  expect prepare(Draft()) is none
  expect prepare(home([("Ann", 30)])) is none
}

test "a student's wages stay in the draft, and school is proved instead" {
  var draft = home([("Ann", 40), ("Cy", 17)])
  draft.relate(1, :child, 0)
  draft.update(0, ann => ann.has_no_income = true)
  draft.update(1, cy => {
    cy.nights = nights(14)
    cy.is_in_school = true
    cy.save_income(job(1, 80, interval: :weekly))
  })

  expect prepared(draft).incomes == [IncomeLine { person_id: 0, name: "Ann", income: none }]
  expect prepared(draft).documents[2..].map(it => it.title) == ["Proof that Cy is in school"]
}

test "an answer of none from a tab that's behind doesn't stand beside an income" {
  var draft = example.draft()
  draft.update(3, ruth => ruth.record(:no_income(true)))
  expect prepared(draft) == prepared(example.draft())
}

test "an outsider who shares a member's first name changes nothing" {
  var draft = example.draft()
  draft.update(8, priya => priya.name = "Dana Shah")
  expect prepared(draft) == prepared(example.draft())
}

test "the application reads the same as if nobody else had been entered" (
  stages: [Stage; 6],
  events: List<Event>,
  seed: u32,
) {
  draft = completed(generated(stages, events))
  var without_others = copy draft
  for person in draft.people {
    if not own_household(draft).has(person) { without_others.remove(person.id) }
  }

  // A ticked parent may count at another home, and removing them opens their child's question.
  for child in own_household(draft) {
    if relatives.has_ticked_parent(draft, child.id) {
      without_others.rule_out_parents(child.id, without_others.people.map(person => person.id))
    }
  }

  expect prepared(shuffled(without_others, seed)) == prepared(draft)
}

// The page gives random ids, so a home that's entered again has other ids and basket numbers.
fn entered_again(draft: Draft, seed: u32) -> Draft {
  var again = Draft()
  people = shuffled(draft, seed).people.sorted_by(person => not draft.is_applicant(person))
  for at, person in people {
    again.add(Person {
      ..person,
      id: 9 - person.id,
      not_parents: person.not_parents.map(id => 9 - id),
      caregiver: person.caregiver.map(id => 9 - id),
      basket: person.basket.map(basket => 20 - basket),
    })

    for other in people[..at] {
      if draft.kin(person.id, other.id) is some(kin) {
        again.relate(9 - person.id, kin, 9 - other.id)
      }
    }
  }

  renamed = shuffled(draft, seed).costs.map(cost => Cost {
    ..cost,
    id: 9 - cost.id,
    payer: 9 - cost.payer,
    child: cost.child.map(id => 9 - id),
    share_of: cost.share_of.map(whole => Whole { ..whole, bill_id: 9 - whole.bill_id }),
  })

  for cost in renamed { again.save_bill(bills.find(renamed, cost.bill_id())) }
  again
}

fn words(application: Application) -> List<Text> {
  application.members.map(it => "{it.name} {it.age} {it.relationship} {it.reason}")
    + application.incomes.map(it => "{it.name} {it.income?.title() else "none"} {it.monthly()}")
    + application.costs.map(
      it => "{it.payer} {costs.title(it.cost.kind, it.child)} {it.cost.amount} {it.cost.interval.label}"
    )
    + application.costs.map(it => "{it.cost.share_of?.amount.units else 0}")
    + application.documents.map(it => "{it.title} {it.hint}")
}

test "a home that's entered again, in another order and with other ids, reads the same" (
  stages: [Stage; 6],
  events: List<Event>,
  seed: u32,
) {
  draft = completed(generated(stages, events))
  expect words(prepared(entered_again(draft, seed))) == words(prepared(draft))
}

test "once every question is answered, no child is in a household without an adult" (
  stages: [Stage; 6],
  events: List<Event>,
) {
  draft = completed(generated(stages, events))
  expect prepare(draft) is not none
  for household in households(draft) { expect household.any(person => person.age >= 18) }
}
