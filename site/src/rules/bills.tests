import ./costs { Kind }
import ./pay { Interval }
import ./samples { Stage, Who, care, home, rent }

const housemates = home([("Ann", 30), ("Bo", 18), ("Cy", 40), ("Kit", 17)]).people

fn shown(whole: Amount, payer: Id) -> Text? {
  shares = try shares_of(whole, payer, housemates)
  shares.map(share => "{housemates[share.payer].name} {share.amount}").join(", ")
}

test "each adult gets an equal share, and the odd cents go to the payer" {
  expect shown(1500, 0) == "Ann 500.00, Bo 500.00, Cy 500.00"
  expect shown(1000, 2) == "Cy 333.34, Ann 333.33, Bo 333.33"
  expect shown(200, 1) == "Bo 66.68, Ann 66.66, Cy 66.66"
  expect shown(9_999_999.98, 0) == "Ann 3333333.34, Bo 3333333.32, Cy 3333333.32"
}

test "a bill has to give everyone a cent" {
  expect shown(0.02, 0) is none
  expect shown(0.03, 0) == "Ann 0.01, Bo 0.01, Cy 0.01"
}

test "there's no splitting child care, or by a child, a stranger or the only adult" {
  expect split(care(1, 0, 3, 90), housemates, 10) is none
  expect split(rent(1, each(Who(3), Who(4)), 90), housemates, 10) is none
  expect split(rent(1, 0, 90), home([("Ann", 30), ("Kit", 17)]).people, 10) is none
}

type Cents = Int where 1 <= it <= 40

// Deals the cents out in rounds, one to each adult, and gives the payer what can't go round.
fn dealt(cents: Int, payer: Id, people: [Person]) -> List<(Id, Int)>? {
  var hands = people.filter(person => person.age > 17).map(person => (person.id, 0)), left = cents
  if hands.size < 2 or left < hands.size { return none }
  own = try hands.find_where(hand => hand.0 == payer)
  while left >= hands.size {
    for edit hand in hands { hand.1 += 1 }
    left -= hands.size
  }

  hands[own].1 += left
  hands
}

test "a split agrees with dealing out the cents, in either order of entry" (
  stages: [Stage; 6],
  payer: Who,
  cents: Cents,
  interval: Interval,
) {
  people = List.filled_by(6, id => Person { id, name: "Person{id}", age: stages[id].age })
  amount = Amount(Usd.units(cents))
  whole = Cost { id: 1, payer, kind: each(Kind.rent, Kind.utilities), amount, interval }
  parts = split(whole, each(people, people.reversed()), 10)?.parts
  expect parts.map(all => all.map(part => (part.payer, part.amount.units)).sorted())
    == dealt(cents, payer, people)
  for part in parts else [] {
    expect (part.kind, part.interval) == (whole.kind, interval)
    expect part.share_of == Whole { bill_id: 1, amount }
  }
}
