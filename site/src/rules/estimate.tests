import ./application { prepare }
import ./bills
import ./costs { Cost, Kind }
import ./draft { Draft }
import ./example
import ./households { own_household }
import ./pay { Amount, Income, Interval, Source }
import ./samples { Event, Stage, Who, completed, first_share_id, generated }

fn estimated(draft: Draft) -> Estimate {
  estimate(prepare(draft) else panic("every question has an answer"))
}

fn one_person(income: Usd, earnings: Usd = 0, child_care: Usd = 0, housing: Usd = 0) -> Figures {
  Figures { size: 1, has_senior: false, income, earnings, child_care, housing }
}

test "the example's working goes from its four deductions to an award of $289" {
  expect estimated(example.draft()).limit is none
  expect estimated(example.draft()).working == Working {
    off: Deductions { earnings: 750, standard: 200, child_care: 260, housing: 210 },
    half: 1590,
    left: 2970,
    full_award: 1180,
    own_share: 891,
    award: 289,
  }
}

test "an income at the limit is within it" {
  expect estimate_from(one_person(1700)).working is not none
  expect estimate_from(one_person(1700.01)).working is none
  expect estimate_from(Figures { ..one_person(1700.01), has_senior: true }).working is not none
}

test "half a cent rounds up, and the award rounds down" {
  expect work_out(one_person(200.01)).half == 0.01
  expect work_out(one_person(200.05)).own_share == 0.02
  expect [Usd.units(102), Usd.units(103)].map(
    it => work_out(one_person(it, earnings: it)).off.earnings
  ) == [0.20, 0.21]
  expect work_out(one_person(200.01)).award == 300 and work_out(one_person(200.02)).award == 299
}

test "each deduction takes at most what's left" {
  expect work_out(one_person(0, housing: 900)).off
    == Deductions { earnings: 0, standard: 0, child_care: 0, housing: 0 }
  expect work_out(one_person(100, earnings: 100)).off.standard == 80
  expect work_out(one_person(250, child_care: 90, housing: 900)).off
    == Deductions { earnings: 0, standard: 200, child_care: 50, housing: 0 }
}

// Payments of at most $900, so that generated homes fall on both sides of every limit.
type Cents = Int where 1 <= it <= 900_00
type Money = earns(Who, Source, Cents, Interval) | pays(Who, Kind, Who, Cents, Interval)

fn enter(edit draft: Draft, id: Int, money: Money, extra: Int = 0) {
  match money {
    :earns(who, source, cents, interval) => {
      amount = Amount(Usd.units(cents + extra))
      draft.record(who, :income(Income { id, source, payer: "", amount, interval }))
    }
    :pays(payer, kind, cared_for, cents, interval) => {
      child = if kind == :child_care { some(cared_for) } else { none }
      amount = Amount(Usd.units(cents + extra))
      draft.save_cost(Cost { id, payer, kind, child, amount, interval })
    }
  }
}

// The first `sharing` people are joined to the applicant, so that households are often large.
fn home_with(stages: [Stage; 6], events: [Event], sharing: Who, entries: [Money]) -> Draft {
  var draft = generated(stages, events)
  for id in 1..=sharing { draft.shop_with(id, 0) }
  for id, money in entries { enter(edit draft, id, money) }
  completed(draft)
}

fn nearest(numerator: Int, denominator: Int) -> Int {
  numerator / denominator + if numerator % denominator * 2 >= denominator { 1 } else { 0 }
}

fn cents_a_month(amount: Amount, interval: Interval) -> Int {
  nearest(amount.units * [52, 26, 24, 12, 4, 1][Int(interval)], 12)
}

// Rules 6 to 9 of README.md, worked from the draft in cents. It's none over the limit.
fn model_award(draft: Draft) -> Int? {
  members = own_household(draft)
  var income = 0, from_work = 0, care = 0, shelter = 0
  for member in members {
    if member.age < 16 or (member.age < 18 and member.is_in_school == true) { continue }
    for it in member.incomes {
      income += cents_a_month(it.amount, it.interval)
      if it.source == :job or it.source == :own_business {
        from_work += cents_a_month(it.amount, it.interval)
      }
    }

    for cost in draft.costs {
      if cost.payer != member.id or member.age < 18 { continue }
      if cost.kind != :child_care {
        shelter += cents_a_month(cost.amount, cost.interval)
      } else if members.any(child => cost.child == child.id and child.age <= 12) {
        care += cents_a_month(cost.amount, cost.interval)
      }
    }
  }

  is_exempt = members.any(member => member.age > 59)
  if not is_exempt and income > 1100_00 + 600_00 * members.size { return none }
  rest = max(0, income - nearest(from_work, 5) - 200_00 - care)
  above_half = max(0, shelter - nearest(rest, 2))
  left = max(0, rest - if is_exempt or above_half < 700_00 { above_half } else { 700_00 })
  max(0, 80_00 + 220_00 * members.size - nearest(left * 3, 10)) / 100
}

test "the estimate agrees with a plain model that starts from the draft" (
  stages: [Stage; 6],
  events: List<Event>,
  sharing: Who,
  entries: List<Money>,
) {
  draft = home_with(stages, events, sharing, entries)
  expect estimated(draft).working.map(it => it.award.units)
    == model_award(draft).map(it => it * 100)
}

test "adding or raising a cost never lowers the estimate, nor does an income raise it" (
  stages: [Stage; 6],
  events: List<Event>,
  sharing: Who,
  entries: List<Money>,
  money: Money,
  raise: Cents,
) {
  var draft = home_with(stages, events, sharing, entries)
  used =
    draft.costs.map(it => it.bill_id()) + draft.people.flat_map(it => it.incomes).map(it => it.id)
  var id = 0
  while used.has(id) { id += 1 }
  for extra in [0, 1, 1 + raise] {
    before = estimated(draft).award()
    enter(edit draft, id, money, extra: extra)
    after = estimated(draft).award()
    expect if money is :pays(_, _, _, _, _) { after >= before } else { after <= before }
  }
}

test "raising a split bill, from anyone's form, lowers no share, nor the costs, nor the estimate" (
  stages: [Stage; 6],
  events: List<Event>,
  sharing: Who,
  entries: List<Money>,
  forms: [Who; 4],
  cents: Cents,
  raise: Cents,
  interval: Interval,
) {
  var draft = home_with(stages, events, sharing, entries)
  var id = 0
  while draft.costs.any(it => it.bill_id() == id) { id += 1 }
  adults = draft.people.filter(person => person.is_adult())
  for at, extra in [0, 1, 2, 2 + raise] {
    (payer, amount) = (adults[forms[at] % adults.size].id, Amount(Usd.units(cents + extra)))
    whole = Cost { id, payer, kind: :utilities, amount, interval }
    before = copy draft
    draft.save_bill(bills.split(whole, draft, first_share_id(id)) else continue)
    for was in before.bill(id).parts {
      expect draft.bill(id).parts.any(now => now.payer == was.payer and now.amount >= was.amount)
    }

    expect estimated(draft).figures.housing >= estimated(before).figures.housing
    expect estimated(draft).award() >= estimated(before).award()
  }
}
