// A bill is what one form saves: a person's own cost, or a share for each adult who lives here.
import ./costs { Cost, Whole }
import ./pay { Amount, Usd }
import ./person { Id, Person }

pub type Bill { pub readonly id: Int, pub readonly parts: List<Cost> }
  claim costs.have_distinct_ids(@parts)
  claim every part in @parts { part.bill_id() == @id }

pub fn paid_alone(cost: Cost) -> Bill { Bill { id: cost.bill_id(), parts: [cost] } }

pub data Share { key payer: Id, amount: Amount }

// Every adult lives here, whichever household they're in.
pub fn adults(people: [Person]) -> List<Person> { people.filter(person => person.is_adult()) }

// The payer is an adult, and isn't the only one.
pub fn can_split(payer: Id, people: [Person]) -> Bool {
  claim result
    == ((any person in people { person.id == payer and person.age >= 18 })
      and any person in people { person.id != payer and person.age >= 18 })

  adults(people).any(adult => adult.id == payer) and adults(people).any(adult => adult.id != payer)
}

// The payer's share comes first. There are none unless every adult can have a cent.
pub fn shares_of(whole: Amount, payer: Id, people: [Person]) -> List<Share>? {
  claim (result is not none) == is_splittable(whole, payer, people)
  claim if result is some(shares) { is_even_split(shares, whole, payer, people) }
  claim if result is some(shares) { shares.sum(share => share.amount.units) == whole.units }

  if not can_split(payer, people) { return none }
  others = people.filter(person => person.is_adult() and person.id != payer)
  amount = try Amount.of(Usd.units(whole.units / (others.size + 1)))
  own = Share { payer, amount: Amount(whole - amount * others.size) }
  [own] + others.map(adult => Share { payer: adult.id, amount })
}

spec fn other_adults(payer: Id, people: [Person]) -> [Person] {
  people.filter(person => person.age >= 18 and person.id != payer)
}

spec fn is_splittable(whole: Amount, payer: Id, people: [Person]) -> Bool {
  can_split(payer, people) and whole.units > other_adults(payer, people).size
}

// Each adult has one share. They're equal, but for the odd cents, which are the payer's.
spec fn is_even_split(shares: [Share], whole: Amount, payer: Id, people: [Person]) -> Bool {
  shares.map(share => share.payer) == [payer] + other_adults(payer, people).map(adult => adult.id)
    and every share in shares {
      share.amount.units
        == whole.units / shares.size
          + if share.payer == payer { whole.units % shares.size } else { 0 }
    }
}

// Nobody's share goes down when the bill goes up.
pub proof fn a_higher_bill_lowers_no_share(
  less: Amount,
  more: Amount,
  payer: Id,
  people: [Person],
) {
  require less <= more
  claim if shares_of(less, payer, people) is some(before) {
    shares_of(more, payer, people) is some(after)
      and after.size == before.size
      and every at, was in before {
        after[at].payer == was.payer and after[at].amount >= was.amount
      }
  }
}

// Splits a cost whose amount is the whole bill. The shares' ids count up from `first_id`.
pub fn split(whole: Cost, people: [Person], first_id: Int) -> Bill? {
  claim (result is not none)
    == (whole.kind != :child_care and is_splittable(whole.amount, whole.payer, people))
  claim if result is some(bill) {
    is_split_of(bill.parts, whole, people) and bill.id == whole.id
  }

  // Everyone who has a share is listed, so saving the bill leaves none of them out.
  claim if result is some(bill) {
    every part in bill.parts {
      part.child is none and any person in people { person.id == part.payer }
    }
  }

  if whole.kind == :child_care { return none }
  shares = try shares_of(whole.amount, whole.payer, people)
  parts = List.filled_by(shares.size, at => Cost {
    ..whole,
    id: first_id + at,
    payer: shares[at].payer,
    amount: shares[at].amount,
    share_of: Whole { bill_id: whole.id, amount: whole.amount },
  })

  Bill { id: whole.id, parts }
}

// The parts are the shares that the form shows, at the bill's interval, and no cent is lost or
// invented.
pub spec fn is_split_of(parts: [Cost], whole: Cost, people: [Person]) -> Bool {
  shares_of(whole.amount, whole.payer, people)
      == parts.map(part => Share { payer: part.payer, amount: part.amount })
    and parts.sum(part => part.amount.units) == whole.amount.units
    and every part in parts {
      (part.kind, part.interval, part.share_of?.amount)
        == (whole.kind, whole.interval, some(whole.amount))
    }
}

// The adults who have no share of a split bill, while the household claims a share of it.
pub fn Bill.leaves_out(self, people: [Person], household: [Person]) -> List<Person> {
  claim every person: Person {
    result.has(person)
      == (people.has(person)
        and person.age >= 18
        and (every part in @parts { part.payer != person.id })
        and any part in @parts {
          part.share_of is not none and costs.is_claimable(part, household)
        })
  }

  if not @parts.any(part => part.share_of is not none and part.counts_for(household)) { return [] }
  adults(people).filter(adult => not @parts.any(part => part.payer == adult.id))
}

// The parts of a bill that are among these costs.
pub fn find(entered: [Cost], id: Int) -> Bill {
  proved require costs.have_distinct_ids(entered)
  claim result.id == id and result.parts == parts_of(entered, id)

  Bill { id, parts: entered.filter(cost => cost.bill_id() == id) }
}

pub spec fn parts_of(entered: [Cost], bill_id: Int) -> [Cost] {
  entered.filter(cost => cost.bill_id() == bill_id)
}

pub spec fn other_costs(entered: [Cost], bill_id: Int) -> [Cost] {
  entered.filter(cost => cost.bill_id() != bill_id)
}
