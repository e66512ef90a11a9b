// The estimate of the award, with its working. It's only for the screen.
import ./rules/application { Application }
import ./rules/estimate {
  Estimate, Figures, Working, estimate, housing_cap, senior_age, standard_deduction,
}
import ./rules/pay { Usd, dollars }

pub view Award(application: Application) {
  live found = estimate(application)

  <section class="card stack award screen-only" aria-label="Your estimate">
    <hgroup>
      <h2 aria-live="polite">{verdict(@found)}</h2>
      <p>"This is an estimate. The office decides, and you can apply either way."</p>
    </hgroup>
    if @found.working is some(working) {
      <WorkingLines figures={@found.figures} limit={@found.limit} working={working}/>
    }
  </section>
}

fn verdict(found: Estimate) -> Text {
  if found.working is none and found.limit is some(limit) {
    return "Your income is over the limit of {dollars(limit)} for a household of {found.figures.size}."
  }

  if found.award() == 0 {
    return "After costs, your income looks too high for an award."
  }

  "You may get about ${found.award().to_int(:down).with_commas()} a month."
}

view WorkingLines(figures: Figures, limit: Usd?, working: Working) {
  off = working.off

  <dl>
    <Line
      says="Income each month"
      amount={figures.income}
      note={limit_note(limit, figures)}
      is_sum
    />
    <Line
      says="Less 20% of the {dollars(figures.earnings)} from jobs and self-employment"
      amount={off.earnings}
    />
    <Line
      says="Less a standard amount for every household"
      amount={off.standard}
      note={too_little_left_note(off.standard, standard_deduction)}
    />
    <Line
      says="Less child care"
      amount={off.child_care}
      note={too_little_left_note(off.child_care, figures.child_care)}
    />
    <Line says="Less housing" amount={off.housing} note={housing_note(figures, working)}/>
    <Line says="Income that’s left" amount={working.left} is_sum/>
  </dl>
  <dl>
    <Line says="Full award for a household of {figures.size}" amount={working.full_award} is_sum/>
    <Line says="Less 30% of the income that’s left" amount={working.own_share}/>
    <Line
      says="Estimate"
      amount={working.award}
      note="Rounded down to whole dollars, and never below zero."
      is_sum
    />
  </dl>
}

view Line(says: Str, amount: Usd, note: Text? = none, is_sum: Bool = false) {
  <div class="line" class.sum-line={is_sum}>
    <dt>
      <span>{says}</span>
      if note is some(sentence) { <small>{sentence}</small> }
    </dt>
    <dd>{dollars(amount)}</dd>
  </div>
}

fn limit_note(limit: Usd?, figures: Figures) -> Text {
  most = limit else return "There’s no income limit, since a member is {senior_age} or older."
  "That’s within the limit of {dollars(most)} for a household of {figures.size}."
}

fn too_little_left_note(taken: Usd, wanted: Usd) -> Text? {
  if taken == wanted { return none }
  "That’s {dollars(wanted)}, but only {dollars(taken)} is left to take it from."
}

fn housing_note(figures: Figures, working: Working) -> Text {
  paid = "Rent, mortgage and utilities come to {dollars(figures.housing)}"
  half = "half of the income that’s left so far ({dollars(working.half)})"
  excess = figures.housing - working.half
  if excess <= 0 { return "{paid}, which is no more than {half}." }

  held_to = if working.off.housing == excess {
    ""
  } else if working.left == 0 {
    " Only {dollars(working.off.housing)} is left to take it from."
  } else {
    " At most {dollars(housing_cap)} comes off, since no member is {senior_age} or older."
  }

  "{paid}, which is {dollars(excess)} more than {half}.{held_to}"
}
