// What people pay for their home and for child care.
import json { Json }
import ./pay { Amount, Interval, Usd }
import ./person { Id }

pub table Kind | label: Str {
  rent         | "Rent or mortgage"
  utilities    | "Utilities"
  child_care   | "Child care"
}

// The amount is the payer's own share of one payment. Child care names a child, and nothing else
// does.
pub data Cost {
  key id: Int,
  payer: Id,
  kind: Kind,
  child: Id? = none,
  amount: Amount,
  interval: Interval,
} where (kind == :child_care) == (child is not none)

pub Cost is Json

pub fn Cost.monthly(self) -> Usd { pay.per_month(@amount, @interval) }

pub fn Cost.names(self, person: Id) -> Bool { @payer == person or @child == person }
