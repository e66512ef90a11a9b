import ./costs { Kind }
import ./draft { shuffled }
import ./pay { Interval }
import ./samples { Event, Stage, Who, care, generated, home, rent, share }

// Kit lives with them, and is too young for a share.
fn three_adults() -> Draft { home([("Ann", 30), ("Bo", 18), ("Cy", 40), ("Kit", 17)]) }

fn shown(whole: Amount, payer: Who, draft: Draft) -> Text? {
  bill = try split(rent(1, payer, whole), draft, 10)
  bill.parts.map(part => "{draft.people[part.payer].name} {part.amount}").join(", ")
}

test "each adult gets a share, and the odd cents go one each, whoever's form it is" {
  payer = each(Who(0), Who(1), Who(2))
  expect shown(1500, payer, three_adults()) == "Ann 500.00, Cy 500.00, Bo 500.00"
  expect shown(1000, payer, three_adults()) == "Ann 333.34, Cy 333.33, Bo 333.33"
  expect shown(200, payer, three_adults()) == "Ann 66.67, Cy 66.67, Bo 66.66"
  expect shown(9_999_999.98, payer, three_adults())
    == "Ann 3333333.33, Cy 3333333.33, Bo 3333333.32"
}

test "the applicant goes first, then the household and then the rest, each by age and name" {
  var draft = home([("Zoe", 18), ("Eve", 70), ("Di", 30), ("Cy", 30), ("Bo", 70), ("Yan", 31)])
  for id in [2, 3, 5] { draft.shop_with(id, 0) }
  expect sharers(draft).map(adult => adult.name) == ["Zoe", "Yan", "Cy", "Di", "Bo", "Eve"]
}

test "a bill has to give everyone a cent" {
  expect shown(0.02, 0, three_adults()) is none
  expect shown(0.03, 0, three_adults()) == "Ann 0.01, Cy 0.01, Bo 0.01"
}

test "there's no splitting child care, or by a child, a stranger or the only adult" {
  expect split(care(1, 0, 3, 90), three_adults(), 10) is none
  expect split(rent(1, each(Who(3), Who(4)), 90), three_adults(), 10) is none
  expect split(rent(1, 0, 90), home([("Ann", 30), ("Kit", 17)]), 10) is none
}

test "a split bill gives back the whole that it was split from, and a cost of one's own has none" {
  whole = rent(1, 0, 1000)
  expect split(whole, three_adults(), 10)?.whole() == whole
  expect paid_alone(whole).whole() is none and find([whole], 2).whole() is none
}

test "what's left unpaid of a bill goes by its own shares alone" {
  lease = Whole { bill_id: 1, amount: 900 }
  entered = [rent(2, 0, 70), share(10, 0, 450, lease), share(11, 1, 450, lease)]
  expect [1, 2, 3].map(count => left_unpaid(lease, entered[..count])) == [900, 450, 0]
}

type Cents = Int where 1 <= it <= 40

// Lines the adults up in README.md's order for odd cents, and deals the cents round one at a time.
fn dealt(cents: Int, payer: Id, draft: Draft) -> List<(Id, Int)>? {
  members = own_household(draft).map(member => member.id)
  var hands = draft.people
    .filter(person => person.age > 17)
    .sorted_by(it => (it.id != draft.applicant_id, not members.has(it.id), 125 - it.age, it.name))
    .map(person => (person.id, 0))

  if hands.size < 2 or cents < hands.size or not hands.has((payer, 0)) { return none }
  for cent in 0..cents { hands[cent % hands.size].1 += 1 }
  hands
}

test "a split agrees with dealing out the cents, in any order of entry" (
  stages: [Stage; 6],
  events: List<Event>,
  seed: u32,
  payer: Who,
  cents: Cents,
  interval: Interval,
) {
  draft = generated(stages, events)
  amount = Amount(Usd.units(cents))
  whole = Cost { id: 1, payer, kind: each(Kind.rent, Kind.utilities), amount, interval }
  parts = split(whole, shuffled(draft, seed), 10)?.parts
  expect parts.map(all => all.map(part => (part.payer, part.amount.units)))
    == dealt(cents, payer, draft)
  for part in parts else [] {
    expect (part.kind, part.interval) == (whole.kind, interval)
    expect part.share_of == Whole { bill_id: 1, amount }
  }
}
