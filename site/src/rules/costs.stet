// What people pay for their home and for child care, and which of it counts. What becomes of a
// bill that's split is in bills.stet.
//
// A name that ends in `_by_rule` states a rule for the proofs, and never runs. The function that
// carries the rule out claims to agree with it. Keep the two apart, or one slip would change both.
import json { Json }
import ./bills { printed_cost, printed_cost_by_rule, sum_of_parts }
import ./pay { Amount, Interval, Usd }
import ./person { Id, Person }

pub const care_ends_at = 13  // From this age, a child's care no longer counts.

pub table Kind | label: Str {
  rent         | "Rent or mortgage"
  utilities    | "Utilities"
  child_care   | "Child care"
}

// The bill that a share was split from, and one payment of all of it.
pub data Whole { bill_id: Int, amount: Amount }
pub Whole is Json

// The amount is the payer's own share of one payment. Child care names a child, and nothing else
// does. It's never split.
pub data Cost {
  key id: Int,
  payer: Id,
  kind: Kind,
  child: Id? = none,
  amount: Amount,
  interval: Interval,
  share_of: Whole? = none,
} where (kind == :child_care) == (child is not none) and (kind != :child_care or share_of is none)

pub Cost is Json

pub fn Cost.monthly(self) -> Usd { pay.per_month(@amount, @interval) }

// A cost that isn't a share is a bill by itself. A bill keeps its id when it's split or made whole
// again, so a form that was opened before that still replaces it.
pub fn Cost.bill_id(self) -> Int { @share_of?.bill_id else @id }

pub fn Cost.names(self, person: Id) -> Bool { @payer == person or @child == person }

pub fn are_listed_for(cost: Cost, people: [Person]) -> Bool {
  claim result == every id: Id {
    if cost.payer == id or cost.child == id {
      any person in people { person.id == id }
    }
  }

  people.any(person => person.id == cost.payer)
    and (cost.child is none or people.any(person => person.id == cost.child))
}

pub spec fn have_distinct_ids(entered: [Cost]) -> Bool {
  every later in 0..entered.size {
    every earlier in 0..later { entered[later].id != entered[earlier].id }
  }
}

// Rule 7: the payer is an adult member, and any child is a member under 13.
pub spec fn counts_by_rule(cost: Cost, household: [Person]) -> Bool {
  (any payer in household { payer.id == cost.payer and payer.age >= 18 })
    and if cost.kind == :child_care {
      any child in household { child.id == cost.child and child.age < 13 }
    }
}

pub fn Cost.counts_for(self, household: [Person]) -> Bool {
  claim result == counts_by_rule(self, household)

  household.any(member => member.id == @payer and member.is_adult())
    and (@child is none or children_in_care(household).any(child => child.id == @child))
}

// The members whose child care counts.
pub fn children_in_care(household: [Person]) -> List<Person> {
  household.filter(member => member.age < care_ends_at)
}

// A cost with the full names of the people in it.
pub data CostLine { cost: Cost, payer: Text, child: Text? }

// The costs that count. This is given only the household, so it can't name anyone else.
pub fn cost_lines(entered: [Cost], household: [Person]) -> List<CostLine> {
  claim are_the_costs(result, entered, household)

  // No cent of a whole bill that's printed is paid by anyone who's left off.
  claim every line in result {
    if line.cost.share_of is some(whole) {
      whole.amount.units
        == sum_of_parts(whole.bill_id, entered.filter(cost => counts_by_rule(cost, household)))
    }
  }

  printed_costs(entered, household).map(cost => CostLine {
    cost,
    payer: member_of(household, cost.payer).name,
    child: cost.child.map(id => member_of(household, id).name),
  })
}

// The lines have each cost that counts, once, and no other, with the right names.
pub spec fn are_the_costs(lines: [CostLine], entered: [Cost], household: [Person]) -> Bool {
  is_permutation(lines.map(line => line.cost), printed_costs_by_rule(entered, household))
    and every line in lines {
      (any payer in household { payer.id == line.cost.payer and payer.name == line.payer })
        and match line.child {
          some(name) => any child in household {
            child.id == line.cost.child and child.name == name
          }
          none => line.cost.child is none
        }
    }
}

// Each cost that counts is printed, and no other. This says nothing of their order.
pub spec fn printed_costs_by_rule(entered: [Cost], household: [Person]) -> [Cost] {
  counted = entered.filter(cost => counts_by_rule(cost, household))
  counted.map(cost => printed_cost_by_rule(cost, counted))
}

pub spec fn agree_on_what_counts(entered: [Cost], other: [Cost], household: [Person]) -> Bool {
  every cost: Cost {
    if counts_by_rule(cost, household) { entered.has(cost) == other.has(cost) }
  }
}

// Neither the order of the costs nor those that don't count make any difference.
pub proof fn same_costs_give_same_lines(entered: [Cost], other: [Cost], household: [Person]) {
  require have_distinct_ids(entered) and have_distinct_ids(other)
  require agree_on_what_counts(entered, other, household)
  require cost_lines(entered, household) returns _ and cost_lines(other, household) returns _
  claim cost_lines(entered, household) == cost_lines(other, household)

  same_costs_are_printed(entered, other, household)
  same_members_sorted(
    printed_costs(entered, household),
    printed_costs(other, household),
    (a, b) => place_of(a, household) < place_of(b, household),
  )
}

proof fn same_costs_are_printed(entered: [Cost], other: [Cost], household: [Person]) {
  require have_distinct_ids(entered) and have_distinct_ids(other)
  require agree_on_what_counts(entered, other, household)
  claim is_permutation(
    printed_costs_by_rule(entered, household),
    printed_costs_by_rule(other, household),
  )

  // Sorting by id shows that the same costs count in both, so each bill's shares add up alike.
  ours = entered.filter(cost => counts_by_rule(cost, household))
  theirs = other.filter(cost => counts_by_rule(cost, household))
  same_members_sorted(
    ours.sorted_by(cost => cost.id),
    theirs.sorted_by(cost => cost.id),
    (a, b) => a.id < b.id,
  )
  prove is_permutation(ours, theirs)
  prove every id: Int { sum_of_parts(id, ours) == sum_of_parts(id, theirs) }
  prove ours.map(cost => printed_cost_by_rule(cost, ours))
    == ours.map(cost => printed_cost_by_rule(cost, theirs))
  permutation_map(ours, theirs, cost => printed_cost_by_rule(cost, theirs))
}

fn printed_costs(entered: [Cost], household: [Person]) -> List<Cost> {
  claim is_permutation(result, printed_costs_by_rule(entered, household))
  claim if have_distinct_ids(entered) {
    result.strictly_sorted((a, b) => place_of(a, household) < place_of(b, household))
  }

  counted = entered.filter(cost => cost.counts_for(household))
  counted.map(cost => printed_cost(cost, counted)).sorted_by(cost => place_of(cost, household))
}

// Where a cost goes in the table, which is sorted by these fields in turn. The id only decides
// between costs that read the same, so the order of entry never shows.
data Place {
  payer: Int,
  kind: Int,
  child: Int,
  cents: Int,
  interval: Int,
  whole_cents: Int,
  id: Int,
}

Place is Ordered

fn place_of(cost: Cost, household: [Person]) -> Place {
  Place {
    payer: position(cost.payer, household),
    kind: Int(cost.kind),
    child: position(cost.child, household),
    cents: cost.amount.units,
    interval: Int(cost.interval),
    whole_cents: cost.share_of?.amount.units else 0,
    id: cost.id,
  }
}

fn position(id: Id?, household: [Person]) -> Int {
  household.find_where(member => member.id == id) else household.size
}

pub fn member_of(household: [Person], id: Id) -> Person {
  proved require any member in household { member.id == id }

  household.first_where(member => member.id == id) else panic("a member has this id")
}

// As in "Utilities" or "Child care for Kit".
pub fn title(kind: Kind, child: Text?) -> Text {
  if child is some(name) { "{kind.label} for {name}" } else { kind.label }
}

pub fn total(lines: [CostLine]) -> Usd {
  claim result == lines.sum(line => pay.per_month(line.cost.amount, line.cost.interval))

  lines.sum(line => line.cost.monthly())
}
