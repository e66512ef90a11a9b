// The program's rules in words. The code that applies them is in rules/.
import ./rules/ties { Tie }

pub table Rule | title: Str {
  nights       | "Nights"
  couples      | "Couples"
  parents      | "Parents"
  care         | "Care"
  food         | "Food"
  income       | "Income"
}

table wording(rule: Rule) -> Str {
  :nights  => "A child under 18 counts where they sleep most. At exactly 7 nights in 14, the address that their school or doctor has decides."
  :couples => "Spouses and partners who live together are one household."
  :parents => "Anyone under 22 is in the household of each parent or stepparent they live with."
  :care    => "A child under 18 with no parent at home is with the adult who looks after them."
  :food    => "Adults who buy food together are one household."
  :income  => "Income counts for the adults in your household, and at 16 or 17 for anyone who has left school."
}

pub table rule_behind(tie: Tie) -> Rule {
  :partner                     => :couples
  :child or :parent            => :parents
  :in_their_care or :caregiver => :care
  :shares_food                 => :food
}

pub view RuleBadge(rule: Rule) {
  <span class="badge">"Rule {Int(rule) + 1}: {rule.title}"</span>
}

pub view Rulebook() {
  <ol class="rulebook">
    for rule in Rule.all {
      <li><h3>"{Int(rule) + 1}. {rule.title}"</h3><p>{wording(rule)}</p></li>
    }
  </ol>
}
