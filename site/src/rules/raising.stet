// Raising a split bill replaces every share, and still can't lower the estimate.
part of estimate

// The bill was saved as `less`, and is saved again as `more`, from any adult's form.
pub proof fn a_higher_split_bill_never_lowers_the_estimate(
  before: Draft,
  after: Draft,
  less: Cost,
  more: Cost,
) {
  require more == Cost { ..less, payer: more.payer, amount: more.amount }
  require less.amount <= more.amount and less.kind != :child_care
  require is_split_of(parts_of(before.costs, less.id), less, before)
  require is_split_of(parts_of(after.costs, more.id), more, after)
  require other_costs(before.costs, less.id) == other_costs(after.costs, more.id)
  require identical(before.people, after.people) and before.applicant_id == after.applicant_id
  require identical(before.relationships, after.relationships)
  require prepare(before) is not none and prepare(after) is not none
  claim if prepare(before) is some(was) and prepare(after) is some(now) {
    if estimate(was) returns lower and estimate(now) returns higher {
      higher.award() >= lower.award()
    }
  }

  household = own_household(before)
  prove own_household(after) == household

  // Costs have no say in who is in the household, so the odd cents go round in the same order.
  prove bills.sharers(after) == bills.sharers(before)
  bills.a_higher_bill_lowers_no_share(less.amount, more.amount, bills.sharers(before))
  higher_shares_count_for_no_less(
    parts_of(before.costs, less.id),
    parts_of(after.costs, less.id),
    household,
  )
  if prepare(before) is some(was) and prepare(after) is some(now) {
    prove figures_of(now).size == figures_of(was).size
    prove figures_of(now).has_senior == figures_of(was).has_senior
    figures_add_up_by_bill(was, before.costs, household, less.id)
    figures_add_up_by_bill(now, after.costs, household, less.id)
    the_poorer_get_no_less(figures_of(now), figures_of(was))
  }
}

// The cents a month that count among these costs, for child care or else for housing.
spec fn counted(entered: [Cost], household: [Person], is_care: Bool) -> Int {
  entered.sum(cost => if costs.is_claimable(cost, household) { spent(cost, is_care) } else { 0 })
}

spec fn spent(cost: Cost, is_care: Bool) -> Int {
  if (cost.kind == :child_care) == is_care { cost.monthly().units } else { 0 }
}

proof fn higher_shares_count_for_no_less(less: [Cost], more: [Cost], household: [Person]) {
  require less.size == more.size and every at, was in less {
    (more[at].payer, more[at].kind, more[at].interval) == (was.payer, was.kind, was.interval)
      and was.kind != :child_care
      and more[at].amount >= was.amount
  }

  claim counted(more, household, false) >= counted(less, household, false)
  claim counted(more, household, true) == counted(less, household, true)

  if less.size > 0 {
    higher_shares_count_for_no_less(less[1..], more[1..], household)
  }
}

proof fn figures_add_up_by_bill(
  prepared: Application,
  entered: [Cost],
  household: [Person],
  id: Int,
) {
  require costs.are_the_costs(prepared.costs, entered, household)

  spec parts = parts_of(entered, id)
  spec others = other_costs(entered, id)
  claim figures_of(prepared).housing.units
    == counted(parts, household, false) + counted(others, household, false)
  claim figures_of(prepared).child_care.units
    == counted(parts, household, true) + counted(others, household, true)

  lines_add_up_by_bill(prepared.costs, entered, household, id, false)
  lines_add_up_by_bill(prepared.costs, entered, household, id, true)
}

proof fn lines_add_up_by_bill(
  lines: [CostLine],
  entered: [Cost],
  household: [Person],
  id: Int,
  is_care: Bool,
) {
  require costs.are_the_costs(lines, entered, household)
  claim lines.sum(line => spent(line.cost, is_care))
    == counted(parts_of(entered, id), household, is_care)
      + counted(other_costs(entered, id), household, is_care)

  claimed = costs.claimed_of(entered, household)
  permutation_sum(lines.map(line => line.cost), claimed, cost => spent(cost, is_care))
  prove lines.sum(line => spent(line.cost, is_care)) == claimed.sum(cost => spent(cost, is_care))
  prove claimed.sum(cost => spent(cost, is_care))
    == entered.filter(cost => costs.is_claimable(cost, household)).sum(cost => spent(cost, is_care))
  prove claimed.sum(cost => spent(cost, is_care)) == counted(entered, household, is_care)
}
