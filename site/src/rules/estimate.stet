// Estimates the monthly award. It's given the application and never the draft, so it can't use an
// answer that was left out.
import ./application { Application, IncomeLine, prepare }
import ./bills { is_split_of, other_costs, parts_of }
import ./costs { Cost, CostLine }
import ./draft { Draft }
import ./households { own_household }
import ./pay { Usd }
import ./person { Person }

part raising

pub const senior_age = 60  // A member of this age lifts the income limit and the housing cap.
pub const standard_deduction: Usd = 200
pub const housing_cap: Usd = 700

// All that the estimate needs to know about an application.
pub data Figures {
  size: Size,
  has_senior: Bool,
  income: Usd,
  earnings: Usd,  // The part of the income that's from jobs and self-employment.
  child_care: Usd,
  housing: Usd,
}

pub data Deductions { earnings: Usd, standard: Usd, child_care: Usd, housing: Usd }

pub data Working {
  off: Deductions,
  half: Usd,  // Half of what's left before housing.
  left: Usd,
  full_award: Usd,
  own_share: Usd,  // 30% of what's left.
  award: Usd,
}

// There's no working for an income that's over the limit.
pub data Estimate { figures: Figures, limit: Usd?, working: Working? }

pub fn Estimate.award(self) -> Usd { @working?.award else 0 }

pub fn estimate(application: Application) -> Estimate {
  claim are_figures_of(result.figures, application)
  claim follows_the_rules(result)

  estimate_from(figures_of(application))
}

spec fn are_figures_of(figures: Figures, application: Application) -> Bool {
  (incomes, claimed) = (application.incomes, application.costs)
  figures.size == application.members.size
    and figures.has_senior == (any member in application.members { member.age >= 60 })
    and figures.income == incomes.sum(line => line.monthly())
    and figures.earnings
      == incomes.sum(line => if line.income?.source is some(:job | :own_business) {
        line.monthly()
      } else {
        0
      })
    and figures.child_care
      == claimed.sum(line => if line.cost.kind == :child_care { line.cost.monthly() } else { 0 })
    and figures.housing == claimed.sum(line => if line.cost.kind is :rent | :utilities {
      line.cost.monthly()
    } else {
      0
    })
}

// Rules 8 and 9 as README.md words them, in cents. This shares nothing with the code below.
spec fn follows_the_rules(estimate: Estimate) -> Bool {
  figures = estimate.figures
  limit = 1700_00 + 600_00 * (figures.size - 1)
  estimate.limit.map(it => it.units) == (if figures.has_senior { none } else { some(limit) })
    and (estimate.working is none) == (not figures.has_senior and figures.income.units > limit)
    and if estimate.working is some(working) { is_working_of(working, figures) }
}

spec fn is_working_of(working: Working, figures: Figures) -> Bool {
  off = working.off
  before_standard = figures.income.units - off.earnings.units
  before_care = before_standard - off.standard.units
  before_housing = before_care - off.child_care.units
  excess = min(before_housing, max(0, figures.housing.units - working.half.units))
  is_nearest(off.earnings, 20, figures.earnings.units)
    and off.standard.units == min(before_standard, 200_00)
    and off.child_care.units == min(before_care, figures.child_care.units)
    and is_nearest(working.half, 50, before_housing)
    and off.housing.units == (if figures.has_senior { excess } else { min(excess, 700_00) })
    and working.left.units == before_housing - off.housing.units
    and working.left >= 0
    and working.full_award.units == 300_00 + 220_00 * (figures.size - 1)
    and is_nearest(working.own_share, 30, working.left.units)
    and working.award.units % 100 == 0
    and 0 <= max(0, working.full_award.units - working.own_share.units) - working.award.units < 100
}

// `part` is this percentage of so many cents, to the nearest cent. Half a cent rounds up.
spec fn is_nearest(part: Usd, percent: Int, cents: Int) -> Bool {
  -50 < part.units * 100 - cents * percent <= 50
}

fn figures_of(application: Application) -> Figures {
  claim are_figures_of(result, application)
  claim result.are_possible()

  Figures {
    size: application.members.size,
    has_senior: application.members.any(member => member.age >= senior_age),
    income: application.monthly_income(),
    earnings: application.incomes.sum(earned),
    child_care: application.costs.sum(spent_on_care),
    housing: application.costs.sum(spent_on_housing),
  }
}

spec fn Figures.are_possible(self) -> Bool {
  0 <= @earnings <= @income and @child_care >= 0 and @housing >= 0
}

fn earned(line: IncomeLine) -> Usd {
  if line.income?.source is some(:job | :own_business) { line.monthly() } else { 0 }
}

fn spent_on_care(line: CostLine) -> Usd {
  if line.cost.kind == :child_care { line.cost.monthly() } else { 0 }
}

fn spent_on_housing(line: CostLine) -> Usd {
  if line.cost.kind is :rent | :utilities { line.cost.monthly() } else { 0 }
}

fn estimate_from(figures: Figures) -> Estimate {
  proved require figures.are_possible()
  claim result.figures == figures and follows_the_rules(result)

  if figures.has_senior {
    return Estimate { figures, limit: none, working: work_out(figures) }
  }

  limit = by_size(figures.size, 1700, 600)
  Estimate {
    figures,
    limit,
    working: if figures.income > limit { none } else { work_out(figures) },
  }
}

fn work_out(figures: Figures) -> Working {
  var left = figures.income
  earnings = deduct(edit left, percent_of(figures.earnings, 20))
  standard = deduct(edit left, standard_deduction)
  child_care = deduct(edit left, figures.child_care)
  half = percent_of(left, 50)
  excess = max(figures.housing - half, 0)
  housing = deduct(edit left, if figures.has_senior { excess } else { min(excess, housing_cap) })

  full_award = by_size(figures.size, 300, 220)
  own_share = percent_of(left, 30)
  Working {
    off: Deductions { earnings, standard, child_care, housing },
    half,
    left,
    full_award,
    own_share,
    award: Usd.units(max(full_award - own_share, 0).units / 100 * 100),
  }
}

// Takes at most what's left, and returns how much that was.
fn deduct(edit left: Usd, wanted: Usd) -> Usd {
  taken = min(wanted, left)
  left -= taken
  taken
}

fn percent_of(amount: Usd, percent: Int) -> Usd { Usd.units((amount.units * percent + 50) / 100) }

fn by_size(size: Size, first: Usd, each_other: Usd) -> Usd { first + each_other * (size - 1) }

// Reporting a cost never does harm. `now` is added to the others, or takes the place of `was`,
// which is of the same kind and comes to no more in a year.
pub proof fn a_cost_never_lowers_the_estimate(
  before: Application,
  after: Application,
  others: [CostLine],
  was: CostLine?,
  now: CostLine,
) {
  require after.members == before.members and after.incomes == before.incomes
  require is_permutation(after.costs, others + [now])
  require if was is some(line) {
    is_permutation(before.costs, others + [line])
      and line.cost.kind == now.cost.kind
      and pay.per_year(line.cost.amount, line.cost.interval)
        <= pay.per_year(now.cost.amount, now.cost.interval)
  } else {
    is_permutation(before.costs, others)
  }

  claim estimate(after).award() >= estimate(before).award()

  the_poorer_get_no_less(figures_of(after), figures_of(before))
}

// More income never brings a larger award. `now` is added to the others, or takes the place of
// `was`, which is a row of no income, or from the same source and no more in a year.
pub proof fn an_income_never_raises_the_estimate(
  before: Application,
  after: Application,
  others: [IncomeLine],
  was: IncomeLine?,
  now: IncomeLine,
) {
  require after.members == before.members and after.costs == before.costs
  require is_permutation(after.incomes, others + [now])
  require if was is some(line) {
    is_permutation(before.incomes, others + [line])
      and if line.income is some(less) {
        now.income is some(more)
          and less.source == more.source
          and pay.per_year(less.amount, less.interval) <= pay.per_year(more.amount, more.interval)
      }
  } else {
    is_permutation(before.incomes, others)
  }

  claim estimate(after).award() <= estimate(before).award()

  the_poorer_get_no_less(figures_of(before), figures_of(after))
}

// With no more income of either sort, and costs that are no lower, the award is no smaller.
proof fn the_poorer_get_no_less(poorer: Figures, richer: Figures) {
  require poorer.are_possible() and richer.are_possible()
  require poorer.size == richer.size and poorer.has_senior == richer.has_senior
  require poorer.earnings <= richer.earnings
  require poorer.income - poorer.earnings <= richer.income - richer.earnings
  require poorer.child_care >= richer.child_care and poorer.housing >= richer.housing
  claim estimate_from(poorer).award() >= estimate_from(richer).award()
}
