// A bill is what one form saves: a person's own cost, or a share for each adult who lives here.
// This file has the rules for splitting one, for saving it, and for what its shares then come to.
import ./costs { Cost, Whole, are_listed_for }
import ./draft { Draft }
import ./households { own_household }
import ./pay { Amount, Usd }
import ./person { Id, Person }

pub type Bill { pub readonly id: Int, pub readonly parts: List<Cost> }
  claim costs.have_distinct_ids(@parts)
  claim every part in @parts { part.bill_id() == @id }

pub fn paid_alone(cost: Cost) -> Bill { Bill { id: cost.bill_id(), parts: [cost] } }

// The parts of a bill that are among these costs.
pub fn find(entered: [Cost], id: Int) -> Bill {
  proved require costs.have_distinct_ids(entered)
  claim result.id == id and result.parts == parts_of(entered, id)

  Bill { id, parts: entered.filter(cost => cost.bill_id() == id) }
}

pub spec fn parts_of(entered: [Cost], bill_id: Int) -> [Cost] {
  entered.filter(cost => cost.bill_id() == bill_id)
}

pub spec fn other_costs(entered: [Cost], bill_id: Int) -> [Cost] {
  entered.filter(cost => cost.bill_id() != bill_id)
}

pub data Share { key payer: Id, amount: Amount }

// Every adult lives here, whichever household they're in.
pub fn adults(people: [Person]) -> List<Person> { people.filter(person => person.is_adult()) }

// The payer is an adult, and isn't the only one.
pub fn can_split(payer: Id, people: [Person]) -> Bool {
  claim result
    == ((any person in people { person.id == payer and person.age >= 18 })
      and any person in people { person.id != payer and person.age >= 18 })

  adults(people).any(adult => adult.id == payer) and adults(people).any(adult => adult.id != payer)
}

// The adults, in the order in which they're given a bill's odd cents.
pub fn sharers(draft: Draft) -> List<Person> {
  claim is_permutation(result, draft.people.filter(person => person.age >= 18))
  claim every later in 0..result.size {
    every earlier in 0..later { goes_before(result[earlier], result[later], draft) }
  }

  household = own_household(draft)
  adults(draft.people).sorted_by(
    it => (not draft.is_applicant(it), not household.has(it), -it.age, it.name[..], it.id)
  )
}

// The applicant, then the household's other adults, and then the rest. Within each group, the
// oldest comes first, and equal ages go by name.
spec fn goes_before(a: Person, b: Person, draft: Draft) -> Bool {
  household = own_household(draft)
  if draft.is_applicant(a) or draft.is_applicant(b) { return not draft.is_applicant(b) }
  if household.has(a) != household.has(b) { return household.has(a) }
  if a.age != b.age { a.age > b.age } else { a.name <= b.name }
}

// The odd cents go one each to the first of the payers. There are no shares unless every payer can
// have a cent.
pub fn shares_of(whole: Amount, payers: [Person]) -> List<Share>? {
  claim (result is not none) == (2 <= payers.size <= whole.units)
  claim if result is some(shares) { is_even_split(shares, payers) }
  claim if result is some(shares) { shares.sum(share => share.amount.units) == whole.units }

  if payers.size < 2 or whole.units < payers.size { return none }
  (least, odd_cents) = (whole.units / payers.size, whole.units % payers.size)
  List.filled_by(payers.size, at => Share {
    payer: payers[at].id,
    amount: Amount(Usd.units(if at < odd_cents { least + 1 } else { least })),
  })
}

// Each payer has one share. No two differ by more than a cent, and the larger ones come first.
spec fn is_even_split(shares: [Share], payers: [Person]) -> Bool {
  shares.map(share => share.payer) == payers.map(payer => payer.id)
    and every later in 0..shares.size {
      every earlier in 0..later {
        0 <= shares[earlier].amount.units - shares[later].amount.units <= 1
      }
    }
}

// Nobody's share goes down when the bill goes up.
pub proof fn a_higher_bill_lowers_no_share(less: Amount, more: Amount, payers: [Person]) {
  require less <= more
  claim if shares_of(less, payers) is some(before) {
    shares_of(more, payers) is some(after)
      and after.size == before.size
      and every at, was in before {
        after[at].payer == was.payer and after[at].amount >= was.amount
      }
  }
}

// Splits a cost whose amount is the whole bill. Its payer is the adult whose form it is, which
// makes no difference to the shares. Their ids count up from `first_id`.
pub fn split(whole: Cost, draft: Draft, first_id: Int) -> Bill? {
  claim (result is not none)
    == (whole.kind != :child_care
      and can_split(whole.payer, draft.people)
      and whole.amount.units >= draft.people.count(person => person.age >= 18))
  claim if result is some(bill) {
    is_split_of(bill.parts, whole, draft) and bill.id == whole.id
  }

  // Everyone who has a share is listed, so saving the bill leaves none of them out.
  claim if result is some(bill) {
    every part in bill.parts {
      part.child is none and any person in draft.people { person.id == part.payer }
    }
  }

  if whole.kind == :child_care or not can_split(whole.payer, draft.people) { return none }
  shares = try shares_of(whole.amount, sharers(draft))
  parts = List.filled_by(shares.size, at => Cost {
    ..whole,
    id: first_id + at,
    payer: shares[at].payer,
    amount: shares[at].amount,
    share_of: Whole { bill_id: whole.id, amount: whole.amount },
  })

  Bill { id: whole.id, parts }
}

// The parts are the shares that the form shows, at the bill's interval, and no cent is lost or
// invented.
pub spec fn is_split_of(parts: [Cost], whole: Cost, draft: Draft) -> Bool {
  shares_of(whole.amount, sharers(draft))
      == parts.map(part => Share { payer: part.payer, amount: part.amount })
    and parts.sum(part => part.amount.units) == whole.amount.units
    and every part in parts {
      (part.kind, part.interval, part.share_of?.amount)
        == (whole.kind, whole.interval, some(whole.amount))
    }
}

// Undoes `split`, giving one cost whose amount is the whole bill. It's none unless the bill is
// split.
pub fn Bill.whole(self) -> Cost? {
  share = try @parts.first()
  Cost { ..share, id: @id, amount: try share.share_of?.amount, share_of: none }
}

// Someone in the bill is still listed, and no part has the id of another bill's cost. Ids are
// random, so that would take a fluke.
pub fn Bill.can_be_saved_in(self, draft: Draft) -> Bool {
  claim result
    == ((any part in @parts { are_listed_for(part, draft.people) }) and every cost in draft.costs {
      every part in @parts { cost.id != part.id or cost.bill_id() == @id }
    })

  @parts.any(part => are_listed_for(part, draft.people))
    and not draft.costs.any(cost => cost.bill_id() != @id and @parts.any(it => it.id == cost.id))
}

// The bill takes the place of all that's saved under its id, or else goes last. A part whose payer
// or child has gone is left out, as when Undo is pressed after they were removed.
pub fn costs_after_saving(bill: Bill, draft: Draft) -> List<Cost> {
  claim other_costs(result, bill.id) == other_costs(draft.costs, bill.id)
  claim parts_of(result, bill.id) == bill.parts.filter(part => are_listed_for(part, draft.people))

  entered = draft.costs
  listed = bill.parts.filter(part => are_listed_for(part, draft.people))
  at = entered.find_where(cost => cost.bill_id() == bill.id) else entered.size
  rest = entered[at..].filter(cost => cost.bill_id() != bill.id)
  prove parts_of(entered[..at], bill.id).is_empty() and parts_of(rest, bill.id).is_empty()
  prove parts_of(listed, bill.id) == listed
  entered[..at] + listed + rest
}

// How much of one payment of a split bill these costs leave unpaid. Removing a person erases their
// share and leaves the others as they were, so even all of a draft's costs may leave some.
pub fn left_unpaid(whole: Whole, entered: [Cost]) -> Usd {
  claim result.units == whole.amount.units - sum_of_parts(whole.bill_id, entered)

  paid = entered.sum(cost => if cost.bill_id() == whole.bill_id { cost.amount.units } else { 0 })
  Usd.units(whole.amount.units - paid)
}

pub spec fn sum_of_parts(bill_id: Int, entered: [Cost]) -> Int {
  entered.filter(cost => cost.bill_id() == bill_id).sum(cost => cost.amount.units)
}

// A whole bill that's more than its shares on the application would give away what an outsider
// pays. Such a share reads as if it had been entered by hand.
pub fn printed_cost(cost: Cost, counted: [Cost]) -> Cost {
  claim result == printed_cost_by_rule(cost, counted)

  whole = cost.share_of else return cost
  if left_unpaid(whole, counted) == 0 { cost } else { Cost { ..cost, share_of: none } }
}

// A cost is printed as it was saved, but that a share only gives its whole bill if the shares that
// count add up to it.
pub spec fn printed_cost_by_rule(cost: Cost, counted: [Cost]) -> Cost {
  is_all_there = cost.share_of?.amount.units == sum_of_parts(cost.bill_id(), counted)
  if is_all_there { cost } else { Cost { ..cost, share_of: none } }
}

// The adults who have no share of a split bill, while the household claims a share of it.
pub fn Bill.leaves_out(self, people: [Person], household: [Person]) -> List<Person> {
  claim every person: Person {
    result.has(person)
      == (people.has(person)
        and person.age >= 18
        and (every part in @parts { part.payer != person.id })
        and any part in @parts {
          part.share_of is not none and costs.counts_by_rule(part, household)
        })
  }

  if not @parts.any(part => part.share_of is not none and part.counts_for(household)) { return [] }
  adults(people).filter(adult => not @parts.any(part => part.payer == adult.id))
}
