// The draft holds every answer that has been given, whether or not it turns out to matter.
import json { Json }
import ./bills { Bill, other_costs, parts_of }
import ./costs { Cost, are_listed_for }
import ./kin { Kin }
import ./person { Answer, Id, Person, differs_only_by }

pub type Draft {
  pub readonly people: List<Person> = [],
  pub readonly applicant_id: Id? = none,
  // The entry for (a, b) says what a is to b. Each relationship is kept from both sides.
  pub readonly relationships: Map<(Id, Id), Kin> = Map(),
  pub readonly costs: List<Cost> = [],
  pub address: Text = "",
  pub phone: Text = "",
}
  // Nobody is listed twice.
  // allow(slow-guard): a home has few people.
  claim have_distinct_ids(@people)
  // A relationship joins two different people, and agrees from both sides.
  claim every pair, kin in @relationships {
    pair.0 != pair.1 and @relationships.get((pair.1, pair.0)) == kin.reversed()
  }
  // Nobody has two partners.
  // allow(slow-guard): a home has few couples.
  claim every pair, kin in @relationships {
    if kin == :partner {
      every other, other_kin in @relationships {
        if other_kin == :partner and other.0 == pair.0 { other.1 == pair.1 }
      }
    }
  }
  // No cost is listed twice.
  // allow(slow-guard): a home has few costs.
  claim costs.have_distinct_ids(@costs)
  // No cost outlasts its payer or its child.
  // allow(slow-guard): a home has few costs.
  claim every cost in @costs { are_listed_for(cost, @people) }

pub Draft is Json

pub spec fn have_distinct_ids(people: [Person]) -> Bool {
  every later in 0..people.size {
    every earlier in 0..later { people[later].id != people[earlier].id }
  }
}

pub fn Draft.new() -> Draft { Draft {} }

pub fn Draft.find(self, id: Id) -> Person? { @people.first_where(person => person.id == id) }

pub fn Draft.has(self, id: Id) -> Bool { @people.any(person => person.id == id) }

pub fn Draft.applicant(self) -> Person? { @find(try @applicant_id) }

pub fn Draft.is_applicant(self, person: Person) -> Bool { @applicant_id == person.id }

// What `person` is to `other`.
pub fn Draft.kin(self, person: Id, other: Id) -> Kin? { @relationships.get((person, other)) }

// The Family step asks about each resident but the applicant. A partner who turns out to count at
// another home stays in view too, so that the couple can be undone.
pub fn Draft.is_asked_about_kin(self, person: Person) -> Bool {
  not @is_applicant(person)
    and (person.lives_here() or @people.any(other => @kin(person.id, other.id) == :partner))
}

// Whether `parent` shows as ticked where it's asked if anyone else is this child's parent.
pub fn Draft.is_ticked_parent(self, parent: Id, child: Id) -> Bool {
  @kin(parent, child) == :parent and @people.any(it => it.id == parent and @is_asked_about_kin(it))
}

pub fn Draft.has_ticked_parent(self, child: Id) -> Bool {
  @people.any(parent => @is_ticked_parent(parent.id, child))
}

// Everyone, with the applicant first and then from the oldest down. Every list follows this
// order, so that none of them depends on the order of entry.
pub fn Draft.in_order(self) -> List<Person> {
  claim is_permutation(result, @people)
  claim is_in_order(result, @applicant_id)

  @people.sorted_by(person => (not @is_applicant(person), -person.age, person.name[..], person.id))
}

pub spec fn is_in_order(people: [Person], applicant: Id?) -> Bool {
  opaque

  claim if result { have_distinct_ids(people) }

  every later in 0..people.size {
    every earlier in 0..later { comes_before(people[earlier], people[later], applicant) }
  }
}

spec fn comes_before(a: Person, b: Person, applicant: Id?) -> Bool {
  if a.id == b.id { return false }
  if a.id == applicant or b.id == applicant { return b.id != applicant }
  if a.age != b.age { return a.age > b.age }
  if a.name != b.name { a.name < b.name } else { a.id < b.id }
}

pub proof fn has_one_order(people: [Person], same_people: [Person], applicant: Id?) {
  require is_in_order(people, applicant) and is_in_order(same_people, applicant)
  require every person: Person { people.has(person) == same_people.has(person) }
  claim people == same_people

  same_members_sorted(people, same_people, (a, b) => comes_before(a, b, applicant))
}

// The first person to be added is the applicant. Adding someone twice does nothing.
pub fn Draft.add(edit self, person: Person) {
  claim @people == if (old self).has(person.id) { old @people } else { old @people + [person] }
  claim if (old @people).is_empty() { @applicant_id == person.id }

  if @has(person.id) { return }
  if @applicant() is none { @applicant_id = person.id }
  @people.push(person)
}

// Does nothing if the person has gone, as when another tab has removed them. An id can't be
// changed.
pub fn Draft.update(edit self, id: Id, change: fn(edit Person)) {
  for edit person in @people {
    if person.id == id {
      change(edit person)
      person.id = id
    }
  }
}

pub fn Draft.record(edit self, id: Id, answer: Answer) {
  claim @people.size == (old @people).size and every at, was in old @people {
    if was.id == id { differs_only_by(answer, was, @people[at]) } else { @people[at] == was }
  }

  @update(id, person => person.record(answer))
}

// Removes a person, and every answer that names them. The applicant can't be removed.
pub fn Draft.remove(edit self, id: Id) {
  claim if @applicant_id != id {
    (every person in @people { person.id != id and person.caregiver != id })
      and every other: Id { @kin(id, other) is none }
  }

  claim if @applicant_id != id {
    every was in old @people {
      every now in @people {
        if now.id == was.id {
          if (old self).is_ticked_parent(id, was.id) {
            now.not_parents.is_empty()
          } else {
            now.not_parents == was.not_parents.filter(other => other != id)
          }
        }
      }
    }
  }

  if @applicant_id == id { return }

  // A ticked parent's children are asked again, even after a "Nobody else" that was chosen while
  // that parent counted at another home.
  was_shown = @people.any(person => person.id == id and @is_asked_about_kin(person))
  @costs.retain(cost => not cost.names(id))
  @people.retain(person => person.id != id)
  spec kept = @people
  for edit person in @people {
    person.forget(id, was_shown and @relationships.get((id, person.id)) == :parent)
  }

  prove every at, now in @people {
    now.id == kept[at].id
      and if (old self).is_ticked_parent(id, now.id) {
        now.not_parents.is_empty()
      } else {
        now.not_parents == kept[at].not_parents.filter(other => other != id)
      }
  }

  prove every was in old @people {
    every it in kept { it.id != was.id or it == was }
  }

  @relationships.retain((pair, _) => pair.0 != id and pair.1 != id)
}

// Whether neither of two people has anyone else for a partner.
pub fn Draft.are_free_to_pair(self, person: Id, other: Id) -> Bool {
  claim result == every id: Id {
    id == person or id == other or (@kin(person, id) != :partner and @kin(other, id) != :partner)
  }

  not @has_partner_besides(person, other) and not @has_partner_besides(other, person)
}

pub fn Draft.has_partner_besides(self, person: Id, other: Id) -> Bool {
  @relationships.any((pair, kin) => kin == :partner and pair.0 == person and pair.1 != other)
}

// Records that `person` is `other`'s kin. It does nothing if that would give either a second
// partner. Ticking a parent takes back the child's "Nobody else".
pub fn Draft.relate(edit self, person: Id, kin: Kin, other: Id) {
  spec is_allowed = kin != :partner or (old self).are_free_to_pair(person, other)
  claim if person != other and @has(person) and @has(other) and is_allowed {
    @kin(person, other) == kin
  } else {
    identical(self, old self)
  }

  claim @people.size == (old @people).size and every at, was in old @people {
    is_ticked = (kin == :parent and was.id == other and @is_ticked_parent(person, other))
      or (kin == :child and was.id == person and @is_ticked_parent(other, person))
    @people[at] == if is_ticked { Person { ..was, not_parents: [] } } else { was }
  }

  if person == other or not @has(person) or not @has(other) { return }
  if kin == :partner and not @are_free_to_pair(person, other) { return }

  @relationships[(person, other)] = kin
  @relationships[(other, person)] = kin.reversed()
  (parent, child) = if kin == :child { (other, person) } else { (person, other) }
  if @is_ticked_parent(parent, child) { @set_not_parents(child, []) }
}

// Records "Nobody else" of these people, or takes it back if there are none. It does nothing while
// a parent is ticked.
pub fn Draft.rule_out_parents(edit self, child: Id, offered: List<Id>) {
  if not @has_ticked_parent(child) { @set_not_parents(child, offered) }
}

fn Draft.set_not_parents(edit self, child: Id, not_parents: List<Id>) {
  claim @people.size == (old @people).size and every at, was in old @people {
    @people[at] == if was.id == child { Person { ..was, not_parents } } else { was }
  }

  @update(child, person => person.not_parents = not_parents)
}

pub fn Draft.unrelate(edit self, person: Id, other: Id) {
  claim @kin(person, other) is none

  @relationships.retain((pair, _) => pair != (person, other) and pair != (other, person))
}

pub fn Draft.make_single(edit self, id: Id) {
  claim every a: Id {
    every b: Id {
      was = (old self).kin(a, b)
      @kin(a, b) == if was == :partner and (a == id or b == id) { none } else { was }
    }
  }

  @relationships.retain((pair, kin) => kin != :partner or (pair.0 != id and pair.1 != id))
}

pub fn Draft.shop_alone(edit self, id: Id) {
  claim every person in @people {
    if person.id == id { person.shops_alone and person.basket is none }
  }

  @update(id, person => (person.basket, person.shops_alone) = (none, true))
}

// Moves a person to `other`'s basket, which answers the question for `other` too while they stay.
pub fn Draft.shop_with(edit self, id: Id, other: Id) {
  claim if id != other and @find(id) is some(mover) and @find(other) is some(joined) {
    mover.basket is not none and mover.basket == joined.basket and not mover.shops_alone
  }

  // Naming someone they already buy food with moves nobody.
  claim if (old self).find(id)?.basket is some(shared)
      and (old self).find(other)?.basket == shared {
    every at, was in old @people { @people[at].basket == was.basket }
  }

  if id == other or not @has(id) or not @has(other) { return }
  basket = @find(other)?.basket else @unused_basket()
  @update(other, person => person.basket = basket)
  @update(id, person => (person.basket, person.shops_alone) = (basket, false))
}

fn Draft.unused_basket(self) -> Int {
  claim every person in @people { person.basket != result }

  var unused = 0
  while @people.any(person => person.basket == unused) { unused += 1 }
  unused
}

pub fn Draft.save_bill(edit self, bill: Bill) {
  claim other_costs(@costs, bill.id) == other_costs(old @costs, bill.id)
  claim if bill.can_be_saved_in(old self) {
    parts_of(@costs, bill.id) == bill.parts.filter(part => are_listed_for(part, @people))
  } else {
    identical(self, old self)
  }

  if bill.can_be_saved_in(self) { @costs = bills.costs_after_saving(bill, self) }
}

pub fn Draft.save_cost(edit self, cost: Cost) { @save_bill(bills.paid_alone(cost)) }

pub fn Draft.remove_bill(edit self, id: Int) {
  claim @costs == other_costs(old @costs, id)

  @costs.retain(cost => cost.bill_id() != id)
}

pub fn Draft.bill(self, id: Int) -> Bill { bills.find(@costs, id) }
