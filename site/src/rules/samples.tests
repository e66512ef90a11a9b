// The drafts, incomes and costs that tests start from. Only `shuffled` is elsewhere, in
// draft.tests, since it has to reach inside a Draft.
import ./bills { paid_alone, split }
import ./changes { Change, apply }
import ./costs { Cost, Kind, Whole }
import ./draft { Draft }
import ./gaps { misfits }
import ./kin { Kin }
import ./pay { Amount, Income, Interval }
import ./person { Age, Fortnight, Person }
import ./relatives
import ./ties

// The first `count` nights of the two weeks.
pub fn nights(count: Int) -> Fortnight {
  var fortnight = [false; 14]
  for night in 0..count { fortnight[night] = true }
  fortnight
}

// A draft whose people have the ids 0, 1, 2 and so on. The first of them is applying.
pub fn home(people: [(Str, Age)]) -> Draft {
  var draft = Draft()
  for id, (name, age) in people { draft.add(Person { id, name, age }) }
  draft
}

pub fn job(id: Int, amount: Amount, interval: Interval = :monthly, payer: Str = "") -> Income {
  Income { id, source: :job, payer, amount, interval }
}

pub fn rent(id: Int, payer: Who, amount: Amount) -> Cost {
  Cost { id, payer, kind: :rent, amount, interval: :monthly }
}

pub fn share(id: Int, payer: Who, amount: Amount, of: Whole) -> Cost {
  Cost { ..rent(id, payer, amount), share_of: of }
}

pub fn care(id: Int, payer: Who, child: Who, amount: Amount) -> Cost {
  Cost { id, payer, kind: :child_care, child, amount, interval: :monthly }
}

// Generated drafts have few people and few ages, so that answers often meet at the rules' edges.
pub type Who = Int where 0 <= it <= 5
pub type NightCount = Int where 6 <= it <= 8

pub type CostId = Int where 0 <= it <= 7

pub table Stage | age: Age {
  infant        | 1
  twelve        | 12
  thirteen      | 13
  sixteen       | 16
  seventeen     | 17
  eighteen      | 18
  twenty_one    | 21
  twenty_two    | 22
  older         | 50
  fifty_nine    | 59
  sixty         | 60
}

// Something that happens in a generated home: an answer, or someone's coming, going or aging.
pub type Event =
  | related(Who, Kin, Who)
  | parent(Who, Who)
  | nobody_else(Who)
  | cared_for(Who, Who)
  | shops_with(Who, Who)
  | shops_alone(Who)
  | stays(Who, NightCount, Bool)
  | studies(Who, Bool)
  | earns(Who, Income)
  | unrelated(Who, Who)
  | single(Who)
  | earns_nothing(Who, Bool)
  | loses_income(Who)
  | pays(CostId, Who, Kind, Who, Amount, Interval)
  | splits(CostId, Who, Kind, Amount, Interval)
  | stops_paying(CostId)
  | aged(Who, Stage)
  | leaves(Who)
  | arrives(Stage)

// The answers go in as the page's do. Ages are corrected and people come and go between them, so
// some go stale, and some name a person who has gone.
pub fn generated(stages: [Stage; 6], events: [Event]) -> Draft {
  var draft = Draft()
  for id, stage in stages { draft.add(newcomer(id, stage)) }
  for event in events {
    for change in changes_for(event, draft) { apply(edit draft, change) }
  }

  draft
}

// Gives an answer to each question that a generated draft has left open.
pub fn completed(take draft: Draft) -> Draft {
  draft.update(0, applicant => applicant.age = max(applicant.age, 18))
  for misfit in misfits(draft) { draft.unrelate(misfit.person.id, misfit.other.id) }
  for id in draft.people.map(person => person.id) {
    if draft.kin(id, 0) is none { draft.relate(id, :housemate, 0) }
    if draft.people.any(it => it.id == id and not ties.shops_with_anyone(draft, it)) {
      draft.update(id, person => person.shops_alone = true)
    }

    draft.rule_out_parents(id, draft.people.map(person => person.id))
    has_adult = draft.people.any(it => it.is_adult() and draft.find(id)?.caregiver == it.id)
    draft.update(id, person => {
      if not has_adult { person.caregiver = 0 }
      person.nights = person.nights else nights(14)
      person.is_in_school = person.is_in_school else true
      person.has_no_income = person.incomes.is_empty()
    })
  }

  draft
}

// This is far from the ids of other costs, as the page's random ones are.
pub fn first_share_id(bill_id: Int) -> Int { 1000 + bill_id * 10 }

fn newcomer(id: Int, stage: Stage) -> Person { Person { id, name: "Person{id}", age: stage.age } }

fn changes_for(event: Event, draft: Draft) -> List<Change> {
  match event {
    :related(a, kin, b) => [:relate(a, kin, b)]
    :parent(a, b) => [:relate(a, :parent, b)]
    :nobody_else(a) => {
      child = draft.find(a) else return []
      offered = draft.people.filter(other => relatives.is_offered(draft, other, :parent, child))
      [:rule_out_parents(a, offered.map(other => other.id))]
    }
    :cared_for(a, b) => [:answer(a, :caregiver(b))]
    :shops_with(a, b) => [:shop_with(a, b)]
    :shops_alone(a) => [:shop_alone(a)]
    :stays(a, count, is_registered) => [
      :answer(a, :nights(nights(count))),
      :answer(a, :registered_here(is_registered)),
    ]
    :studies(a, is_in_school) => [:answer(a, :in_school(is_in_school))]
    :earns(a, income) => [:answer(a, :income(income))]
    :unrelated(a, b) => [:unrelate(a, b)]
    :single(a) => [:make_single(a)]
    :earns_nothing(a, has_none) => [:answer(a, :no_income(has_none))]
    :loses_income(a) => [:answer(a, :income_removed(draft.find(a)?.incomes.first()?.id else 0))]
    :pays(id, payer, kind, cared_for, amount, interval) => {
      child = if kind == :child_care { some(cared_for) } else { none }
      [:save_bill(paid_alone(Cost { id, payer, kind, child, amount, interval }))]
    }
    :splits(id, payer, kind, amount, interval) => {
      if kind == :child_care { return [] }
      bill = split(Cost { id, payer, kind, amount, interval }, draft, first_share_id(id))
      [:save_bill(bill else return [])]
    }
    :stops_paying(id) => [:remove_bill(id)]
    :aged(a, stage) => [:answer(a, :name_and_age("Person{a}", stage.age))]
    :leaves(a) => [:remove(a)]
    :arrives(stage) => {
      id = [1, 2, 3, 4, 5].first_where(it => draft.find(it) is none) else return []
      [:add(newcomer(id, stage))]
    }
  }
}
