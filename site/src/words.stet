// Wording that several steps share.
import ./rules/pay { Amount, Interval, dollars }

pub fn and_list(names: [Text]) -> Text {
  if names.size < 2 { return names.join("") }
  "{names[..names.size - 1].join(", ")} and {names[names.size - 1]}"
}

expect and_list(["Ann"]) == "Ann"
expect and_list(["Ann", "Bo", "Cy"]) == "Ann, Bo and Cy"

pub fn paid_at(amount: Amount, interval: Interval) -> Text {
  "{dollars(amount)} {interval.label.lower_ascii()}"
}
