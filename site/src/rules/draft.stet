// The draft holds every answer that has been given, whether or not it turns out to matter.
// This file has the people and the costs, and the parts in draft/ have the rest.
import json { Json }
import ./bills { Bill, other_costs, parts_of }
import ./costs { Cost, are_listed_for }
import ./kin { Kin }
import ./person { Answer, Id, Person, differs_only_by, has_forgotten }
import ./relatives { has_ticked_parent, is_ticked_parent }

part draft/order, draft/relationships, draft/nobody_else, draft/baskets

pub type Draft {
  pub readonly people: List<Person> = [],
  pub readonly applicant_id: Id? = none,
  // The entry for (a, b) says what a is to b. Each relationship is kept from both sides.
  pub readonly relationships: Map<(Id, Id), Kin> = Map(),
  pub readonly costs: List<Cost> = [],
  pub address: Text = "",
  pub phone: Text = "",
}
  // Nobody is listed twice.
  // allow(slow-guard): a home has few people.
  claim have_distinct_ids(@people)
  // A relationship joins two different people, and agrees from both sides.
  claim every pair, kin in @relationships {
    pair.0 != pair.1 and @relationships.get((pair.1, pair.0)) == kin.reversed()
  }
  // Nobody has two partners.
  // allow(slow-guard): a home has few couples.
  claim every pair, kin in @relationships {
    if kin == :partner {
      every other, other_kin in @relationships {
        if other_kin == :partner and other.0 == pair.0 { other.1 == pair.1 }
      }
    }
  }
  // No cost is listed twice.
  // allow(slow-guard): a home has few costs.
  claim costs.have_distinct_ids(@costs)
  // No cost outlasts its payer or its child.
  // allow(slow-guard): a home has few costs.
  claim every cost in @costs { are_listed_for(cost, @people) }

pub Draft is Json

pub spec fn have_distinct_ids(people: [Person]) -> Bool {
  every later in 0..people.size {
    every earlier in 0..later { people[later].id != people[earlier].id }
  }
}

pub fn Draft.new() -> Draft { Draft {} }

pub fn Draft.find(self, id: Id) -> Person? { @people.first_where(person => person.id == id) }

pub fn Draft.has(self, id: Id) -> Bool { @people.any(person => person.id == id) }

pub fn Draft.applicant(self) -> Person? { @find(try @applicant_id) }

pub fn Draft.is_applicant(self, person: Person) -> Bool { @applicant_id == person.id }

// The first person to be added is the applicant. Adding someone twice does nothing.
pub fn Draft.add(edit self, person: Person) {
  claim @people == if (old self).has(person.id) { old @people } else { old @people + [person] }
  claim if (old @people).is_empty() { @applicant_id == person.id }

  if @has(person.id) { return }
  if @applicant() is none { @applicant_id = person.id }
  @people.push(person)
}

// Does nothing if the person has gone, as when another tab has removed them. An id can't be
// changed.
pub fn Draft.update(edit self, id: Id, change: fn(edit Person)) {
  for edit person in @people {
    if person.id == id {
      change(edit person)
      person.id = id
    }
  }
}

pub fn Draft.record(edit self, id: Id, answer: Answer) {
  claim @people.size == (old @people).size and every at, was in old @people {
    if was.id == id { differs_only_by(answer, was, @people[at]) } else { @people[at] == was }
  }

  @update(id, person => person.record(answer))
}

// Removes a person, and every answer that names them. The applicant can't be removed.
pub fn Draft.remove(edit self, id: Id) {
  claim if @applicant_id != id {
    (every person in @people { person.id != id and person.caregiver != id })
      and every other: Id { @kin(id, other) is none }
  }

  claim if @applicant_id != id {
    every was in old @people {
      every now in @people {
        if now.id == was.id {
          if is_ticked_parent(old self, id, was.id) {
            now.not_parents.is_empty()
          } else {
            now.not_parents == was.not_parents.filter(other => other != id)
          }
        }
      }
    }
  }

  if @applicant_id == id { return }

  // This comes first, since a parent is only ticked while they're listed.
  @take_back_for_children_of(id)
  @costs.retain(cost => not cost.names(id))
  unlist(edit @people, id)
  @relationships.retain((pair, _) => pair.0 != id and pair.1 != id)
}

// Everyone else stays, and loses just the answers that name this person.
fn unlist(edit people: List<Person>, id: Id) {
  spec kept = (old people).filter(person => person.id != id)
  claim people.size == kept.size and every at, was in kept { has_forgotten(id, was, people[at]) }

  people.retain(person => person.id != id)
  for edit person in people { person.forget(id) }
}

pub fn Draft.save_bill(edit self, bill: Bill) {
  claim other_costs(@costs, bill.id) == other_costs(old @costs, bill.id)
  claim if bill.can_be_saved_in(old self) {
    parts_of(@costs, bill.id) == bill.parts.filter(part => are_listed_for(part, @people))
  } else {
    identical(self, old self)
  }

  if bill.can_be_saved_in(self) { @costs = bills.costs_after_saving(bill, self) }
}

pub fn Draft.save_cost(edit self, cost: Cost) { @save_bill(bills.paid_alone(cost)) }

pub fn Draft.remove_bill(edit self, id: Int) {
  claim @costs == other_costs(old @costs, id)

  @costs.retain(cost => cost.bill_id() != id)
}

pub fn Draft.bill(self, id: Int) -> Bill { bills.find(@costs, id) }
