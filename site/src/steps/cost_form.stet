// The dialog in which one cost, or one bill that's split, is entered or corrected.
import ../parts { Choice, Question }
import ../rules/bills { Bill, can_split, shares_of }
import ../rules/costs { Cost, Kind, children_in_care }
import ../rules/person { Id, Person }
import ../shares { ShareList, SplitChoice, a_cent_each, cannot_split, split_box }
import ../state
import ./payment { Payment, PaymentForm }

pub view CostForm(payer: Person, edited: read Cost?, on.save: Bill, on.close) {
  var id = edited?.bill_id() else state.new_id()
  var kind = edited?.kind else Kind.rent
  var child = edited?.child else only_child()
  var is_ticked = edited?.share_of is not none
  var as_opened = (@kind, @child, @is_ticked)
  live name = state.name_of(payer)

  // A cost's own child stays on offer, so that correcting its amount can't move it to another.
  live in_care = children_in_care(state.household)
  live offered = state.people.filter(it => @in_care.has(it) or it.id == edited?.child)
  live lacks_child = @kind == :child_care and not @offered.any(it => it.id == @child)

  live box = split_box(
    @kind,
    is_ticked: @is_ticked,
    can_split: can_split(payer.id, state.people),
    is_share: edited?.share_of is not none,
  )
  live sharers = bills.sharers(state.answers)
  live problem = if @lacks_child {
    some("Choose who the care is for.")
  } else if @box == :stuck {
    some(cannot_split(@name))
  } else {
    none
  }

  fn save(paid: Payment) {
    Payment { amount, interval } = paid
    cared_for = if @kind == :child_care { @child } else { none }
    cost = Cost { id: @id, payer: payer.id, kind: @kind, child: cared_for, amount, interval }
    on.save(
      if @box.is_checked() {
        bills.split(cost, state.answers, state.new_id()) else panic("the form refuses such a bill")
      } else {
        bills.paid_alone(cost)
      }
    )
  }

  <PaymentForm
    flow={:cost}
    name={@name}
    amount_label="Dollars in one payment, {if @box.is_checked() { "the whole bill" } else { "only {@name}’s own share" }}"
    edited={edited.map(it => Payment {
      amount: it.share_of?.amount else it.amount,
      interval: it.interval,
    })}
    has_changes={(@kind, @child, @is_ticked) != @as_opened}
    problem={@problem}
    minimum={if @box.is_checked() { a_cent_each() } else { none }}
    on.save={save(value)}
    on.close={on.close()}
  >
    <label>
      "Kind of cost"
      <select value={edit @kind}>
        for each in Kind.all if each != :child_care or each == @kind or not @offered.is_empty() {
          <option value={each.name}>{each.label}</option>
        }
      </select>
    </label>
    if @kind == :child_care {
      <Question asks="Who is the care for?">
        for each in @offered {
          <Choice
            type="radio"
            name="child"
            checked={@child == each.id}
            on.change={@child = each.id}
          >
            {state.name_of(each)}
          </Choice>
        }
        if @offered.is_empty() {
          <p>"Nobody in your household is under {costs.care_ends_at}."</p>
        }
      </Question>
    }
    <SplitChoice box={@box} on.tick={@is_ticked = value}/>
    view breakdown(amount) {
      if @box == :ticked and shares_of(amount, @sharers) is some(shares) {
        <ShareList shares={shares}/>
      }
    }
  </PaymentForm>
}

// Where there are several, none is chosen for the payer.
fn only_child() -> Id? {
  [child] = children_in_care(state.household) else return none
  child.id
}
