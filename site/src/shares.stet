// All that the page shows and says of a split bill. Its rules are in rules/bills.stet, and its
// tests are in shares/.
import ./parts { Choice, Note }
import ./rules/bills { Bill, Share }
import ./rules/costs { Cost, Kind }
import ./rules/pay { Usd, dollars }
import ./state
import ./steps/payment { Minimum }
import ./words { and_list, paid_at }

// The cost form's box for splitting. It's stuck while it's ticked with nobody left to split with.
pub type SplitBox = hidden | unticked | ticked | stuck

// A box that is or was ticked stays in view when there's nobody left to split with, so that the
// whole bill can't become the payer's unnoticed.
pub table split_box(kind: Kind, is_ticked: Bool, can_split: Bool, is_share: Bool) -> SplitBox {
  :child_care | _     | _     | _     => :hidden
  _           | true  | true  | _     => :ticked
  _           | true  | false | _     => :stuck
  _           | false | false | false => :hidden
  _           | false | _     | _     => :unticked
}

pub fn SplitBox.is_checked(self) -> Bool { self is :ticked | :stuck }

pub view SplitChoice(box: SplitBox, on.tick: Bool) {
  if box == :hidden { return }

  <Choice type="checkbox" checked={box.is_checked()} on.change={on.tick(checked)}>
    "Split evenly among the adults who live here"
  </Choice>
}

pub fn cannot_split(payer: Str) -> Text {
  "This bill can no longer be split. Untick the box, and enter only {payer}’s own share."
}

pub fn a_cent_each() -> Minimum {
  count = bills.adults(state.people).size
  Minimum {
    amount: Usd.units(count),
    reason: "That’s too small to give each of the {count} adults a cent.",
  }
}

pub view ShareList(shares: [Share]) {
  <ul class="shares" aria-label="Each adult’s share">
    for share in shares {
      person = state.answers.find(share.payer) else continue
      <li><span>{state.name_of(person)}</span>" "<strong>{dollars(share.amount)}</strong></li>
    }
  </ul>
}

// The words that follow a payment if it's a share.
pub fn as_a_share(cost: Cost) -> Text {
  if cost.share_of is some(whole) { ", a share of {dollars(whole.amount)}" } else { "" }
}

// A monthly figure doesn't show the bill's interval, so the words that follow one give that too.
pub fn as_a_share_with_interval(cost: Cost) -> Text {
  cost.share_of.map(whole => ", a share of {paid_at(whole.amount, cost.interval)}") else ""
}

// The words that follow a removed bill's title if it had several shares.
pub fn with_every_share(bill: Bill) -> Str {
  if bill.parts.size > 1 { ", with everyone’s share" } else { "" }
}

// On the Costs step, a bill's notes are under each of its shares.
pub view NotesOnShare(cost: Cost) {
  if removed_sharer_note(cost) is some(sentence) { <Note>{sentence}</Note> }
  if missing_sharers_note(cost.bill_id()) is some(sentence) { <Note>{sentence}</Note> }
}

// The Application step says only who has no share, and says it once for each bill.
pub view NotesOnBills() {
  for id in Set.of(state.answers.costs.map(cost => cost.bill_id())) {
    sentence = missing_sharers_note(id) else continue
    <div class="screen-only"><Note>"{sentence} You can edit it on the Costs step."</Note></div>
  }
}

fn removed_sharer_note(cost: Cost) -> Text? {
  whole = try cost.share_of
  unpaid = bills.left_unpaid(whole, state.answers.costs)
  if unpaid <= 0 { return none }
  "Someone who shared this bill was removed, so its shares come to {dollars(whole.amount - unpaid)} of {dollars(whole.amount)}. Edit it if that has changed who pays what."
}

// Who has no share of a split bill, as after an adult is added or an age is corrected.
fn missing_sharers_note(bill_id: Int) -> Text? {
  bill = state.answers.bill(bill_id)
  names = bill.leaves_out(state.people, state.household).map(adult => state.name_of(adult))
  if names.is_empty() { return none }
  whole = try bill.whole()
  which = "{whole.kind.label.lower_ascii()}, {paid_at(whole.amount, whole.interval)}"
  "{and_list(names)} {if names.size == 1 { "has" } else { "have" }} no share of the bill for {which}. Saving it again splits it among everyone."
}
