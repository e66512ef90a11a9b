// Raising a split bill replaces every share, and still can't lower the estimate.
part of estimate

// The bill was saved as `less`, and is saved again as `more`, from any adult's form.
pub proof fn a_higher_split_bill_never_lowers_the_estimate(
  before: Draft,
  after: Draft,
  less: Cost,
  more: Cost,
) {
  require more == Cost { ..less, payer: more.payer, amount: more.amount }
  require less.amount <= more.amount and less.kind != :child_care
  require is_split_of(parts_of(before.costs, less.id), less, before)
  require is_split_of(parts_of(after.costs, more.id), more, after)
  require other_costs(before.costs, less.id) == other_costs(after.costs, more.id)
  require identical(before.people, after.people) and before.applicant_id == after.applicant_id
  require identical(before.relationships, after.relationships)
  require prepare(before) is not none and prepare(after) is not none
  claim if prepare(before) is some(was) and prepare(after) is some(now) {
    if estimate(was) returns lower and estimate(now) returns higher {
      higher.award() >= lower.award()
    }
  }

  household = own_household(before)
  prove own_household(after) == household

  // Costs have no say in who is in the household, so the odd cents go round in the same order.
  prove bills.sharers(after) == bills.sharers(before)
  bills.a_higher_bill_lowers_no_share(less.amount, more.amount, bills.sharers(before))
  higher_shares_count_for_no_less(
    parts_of(before.costs, less.id),
    parts_of(after.costs, less.id),
    household,
  )
  if prepare(before) is some(was) and prepare(after) is some(now) {
    prove figures_of(now).size == figures_of(was).size
    prove figures_of(now).has_senior == figures_of(was).has_senior
    figures_are_one_bill_plus_the_rest(was, before.costs, household, less.id)
    figures_are_one_bill_plus_the_rest(now, after.costs, household, less.id)
    the_poorer_get_no_less(figures_of(now), figures_of(was))
  }
}

// The two deductions that costs go toward.
spec type CostDeduction = child_care | housing

// What these costs put toward a deduction each month, leaving out any that don't count.
spec fn cents_that_count(entered: [Cost], household: [Person], deduction: CostDeduction) -> Int {
  entered.sum(cost => if costs.counts_by_rule(cost, household) {
    cents_toward(cost, deduction)
  } else {
    0
  })
}

spec fn cents_toward(cost: Cost, deduction: CostDeduction) -> Int {
  goes_toward: CostDeduction = if cost.kind == :child_care { :child_care } else { :housing }
  if goes_toward == deduction { cost.monthly().units } else { 0 }
}

// The raised bill's own part of the argument: share by share, it puts no less toward housing, and
// the same toward child care.
proof fn higher_shares_count_for_no_less(less: [Cost], more: [Cost], household: [Person]) {
  require less.size == more.size and every at, was in less {
    (more[at].payer, more[at].kind, more[at].interval) == (was.payer, was.kind, was.interval)
      and was.kind != :child_care
      and more[at].amount >= was.amount
  }

  claim cents_that_count(more, household, :housing) >= cents_that_count(less, household, :housing)
  claim cents_that_count(more, household, :child_care)
    == cents_that_count(less, household, :child_care)

  if less.size > 0 {
    higher_shares_count_for_no_less(less[1..], more[1..], household)
  }
}

// The estimate's figures for costs are one bill's part plus all the other costs' part. So while the
// others stay the same, the figures move only as that bill does.
proof fn figures_are_one_bill_plus_the_rest(
  prepared: Application,
  entered: [Cost],
  household: [Person],
  id: Int,
) {
  require costs.are_the_costs(prepared.costs, entered, household)

  spec parts = parts_of(entered, id)
  spec others = other_costs(entered, id)
  claim figures_of(prepared).housing.units
    == cents_that_count(parts, household, :housing) + cents_that_count(others, household, :housing)
  claim figures_of(prepared).child_care.units
    == cents_that_count(parts, household, :child_care)
      + cents_that_count(others, household, :child_care)

  lines_are_one_bill_plus_the_rest(prepared.costs, entered, household, id, :housing)
  lines_are_one_bill_plus_the_rest(prepared.costs, entered, household, id, :child_care)
}

// The step behind that, for one deduction: sorting the costs for the application, and leaving whole
// bills off it, changes no sum.
proof fn lines_are_one_bill_plus_the_rest(
  lines: [CostLine],
  entered: [Cost],
  household: [Person],
  id: Int,
  deduction: CostDeduction,
) {
  require costs.are_the_costs(lines, entered, household)
  claim lines.sum(line => cents_toward(line.cost, deduction))
    == cents_that_count(parts_of(entered, id), household, deduction)
      + cents_that_count(other_costs(entered, id), household, deduction)

  printed = costs.printed_costs_by_rule(entered, household)
  permutation_sum(lines.map(line => line.cost), printed, cost => cents_toward(cost, deduction))
  prove lines.sum(line => cents_toward(line.cost, deduction))
    == printed.sum(cost => cents_toward(cost, deduction))
  prove printed.sum(cost => cents_toward(cost, deduction))
    == entered
      .filter(cost => costs.counts_by_rule(cost, household))
      .sum(cost => cents_toward(cost, deduction))
  prove printed.sum(cost => cents_toward(cost, deduction))
    == cents_that_count(entered, household, deduction)
}
