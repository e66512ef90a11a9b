// The dialog in which one cost, or one bill that's split, is entered or corrected.
import ../parts { Choice, Question }
import ../rules/bills { Bill, Share, can_split, shares_of }
import ../rules/costs { Cost, Kind, children_in_care }
import ../rules/pay { Usd, dollars }
import ../rules/person { Id, Person }
import ../state
import ./payment { Minimum, Payment, PaymentForm }

pub view CostForm(payer: Person, edited: read Cost?, on.save: Bill, on.close) {
  var id = edited?.bill_id() else state.new_id()
  var kind = edited?.kind else Kind.rent
  var child = edited?.child else only_child()
  live was_split = edited?.share_of is not none
  var is_ticked = @was_split
  var as_opened = (@kind, @child, @is_ticked)
  live name = state.name_of(payer)

  // A cost's own child stays on offer, so that correcting its amount can't move it to another.
  live in_care = children_in_care(state.household)
  live offered = state.people.filter(it => @in_care.has(it) or it.id == edited?.child)
  live lacks_child = @kind == :child_care and not @offered.any(it => it.id == @child)

  // A ticked box stays in view when there's nobody left to split with, so that the whole bill can't
  // become the payer's unnoticed.
  live has_sharers = can_split(payer.id, state.people)
  live offers_split = @kind != :child_care and (@has_sharers or @is_ticked or @was_split)
  live sharers = bills.sharers(state.answers)
  live is_split = @offers_split and @is_ticked
  live problem = if @lacks_child {
    some("Choose who the care is for.")
  } else if @is_split and not @has_sharers {
    some("This bill can no longer be split. Untick the box, and enter only {@name}’s own share.")
  } else {
    none
  }

  fn save(paid: Payment) {
    Payment { amount, interval } = paid
    cared_for = if @kind == :child_care { @child } else { none }
    cost = Cost { id: @id, payer: payer.id, kind: @kind, child: cared_for, amount, interval }
    on.save(
      if @is_split {
        bills.split(cost, state.answers, state.new_id()) else panic("the form refuses such a bill")
      } else {
        bills.paid_alone(cost)
      }
    )
  }

  <PaymentForm
    flow={:cost}
    name={@name}
    amount_label="Dollars in one payment, {if @is_split { "the whole bill" } else { "only {@name}’s own share" }}"
    edited={edited.map(it => Payment {
      amount: it.share_of?.amount else it.amount,
      interval: it.interval,
    })}
    has_changes={(@kind, @child, @is_ticked) != @as_opened}
    problem={@problem}
    minimum={if @is_split { a_cent_each() } else { none }}
    on.save={save(value)}
    on.close={on.close()}
  >
    <label>
      "Kind of cost"
      <select value={edit @kind}>
        for each in Kind.all if each != :child_care or each == @kind or not @offered.is_empty() {
          <option value={each.name}>{each.label}</option>
        }
      </select>
    </label>
    if @kind == :child_care {
      <Question asks="Who is the care for?">
        for each in @offered {
          <Choice
            type="radio"
            name="child"
            checked={@child == each.id}
            on.change={@child = each.id}
          >
            {state.name_of(each)}
          </Choice>
        }
        if @offered.is_empty() {
          <p>"Nobody in your household is under {costs.care_ends_at}."</p>
        }
      </Question>
    }
    if @offers_split {
      <Choice type="checkbox" checked={@is_ticked} on.change={@is_ticked = checked}>
        "Split evenly among the adults who live here"
      </Choice>
    }
    view breakdown(amount) {
      if @is_split and @has_sharers and shares_of(amount, @sharers) is some(shares) {
        <Shares shares={shares}/>
      }
    }
  </PaymentForm>
}

fn a_cent_each() -> Minimum {
  count = bills.adults(state.people).size
  Minimum {
    amount: Usd.units(count),
    reason: "That’s too small to give each of the {count} adults a cent.",
  }
}

view Shares(shares: [Share]) {
  <ul class="shares" aria-label="Each adult’s share">
    for share in shares {
      person = state.answers.find(share.payer) else continue
      <li><span>{state.name_of(person)}</span>" "<strong>{dollars(share.amount)}</strong></li>
    }
  </ul>
}

// Where there are several, none is chosen for the payer.
fn only_child() -> Id? {
  [child] = children_in_care(state.household) else return none
  child.id
}
