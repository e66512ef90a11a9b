// The program's rules in words. The code that applies them is in rules/.
import ./rules/ties { Tie }

pub table Rule | title: Str {
  nights       | "Nights"
  couples      | "Couples"
  parents      | "Parents"
  care         | "Care"
  food         | "Food"
  income       | "Income"
  costs        | "Costs"
  deductions   | "Deductions"
  estimate     | "Estimate"
}

table wording(rule: Rule) -> Str {
  :nights     => "A child under 18 counts where they sleep most. At exactly 7 nights in 14, the address that their school or doctor has decides."
  :couples    => "Spouses and partners who live together are one household."
  :parents    => "Anyone under 22 is in the household of each parent or stepparent they live with."
  :care       => "A child under 18 with no parent at home is with the adult who looks after them."
  :food       => "Adults who buy food together are one household."
  :income     => "Income counts for the adults in your household, and at 16 or 17 for anyone who has left school."
  :costs      => "Rent or a mortgage, utilities and child care count when an adult in your household pays them. Each adult reports only their own share. Child care has to be for a member under 13."
  :deductions => "These come off your monthly income, in order, until none is left: 20% of what jobs and self-employment pay, $200, child care, and any rent, mortgage and utilities above half of what’s then left. That last one is at most $700, unless a member is 60 or older."
  :estimate   => "There’s no award if your income before deductions is above $1,700 a month, plus $600 for each member after the first. With a member of 60 or older, there’s no limit. The full award is $300, plus $220 for each member after the first. We take off 30% of the income that’s left, and round down to whole dollars, never below zero."
}

pub table rule_behind(tie: Tie) -> Rule {
  :partner                     => :couples
  :child or :parent            => :parents
  :in_their_care or :caregiver => :care
  :shares_food                 => :food
}

pub view RuleBadge(rule: Rule) {
  <span class="badge">"Rule {Int(rule) + 1}: {rule.title}"</span>
}

pub view Rulebook() {
  <ol class="rulebook">
    for rule in Rule.all {
      <li><h3>"{Int(rule) + 1}. {rule.title}"</h3><p>{wording(rule)}</p></li>
    }
  </ol>
}
