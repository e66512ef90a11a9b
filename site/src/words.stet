// Wording that several steps share.
import ./rules/costs { Cost }
import ./rules/pay { Amount, Interval, dollars }

pub fn and_list(names: [Text]) -> Text {
  if names.size < 2 { return names.join("") }
  "{names[..names.size - 1].join(", ")} and {names[names.size - 1]}"
}

expect and_list(["Ann"]) == "Ann"
expect and_list(["Ann", "Bo", "Cy"]) == "Ann, Bo and Cy"

pub fn paid_at(amount: Amount, interval: Interval) -> Text {
  "{dollars(amount)} {interval.label.lower_ascii()}"
}

// The words that follow a payment if it's a share.
pub fn as_a_share(cost: Cost) -> Text {
  if cost.share_of is some(whole) { ", a share of {dollars(whole.amount)}" } else { "" }
}
