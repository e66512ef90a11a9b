// The dialog in which one cost is entered or corrected.
import ../parts { Choice, Question }
import ../rules/costs { Cost, Kind, children_in_care }
import ../rules/person { Id, Person }
import ../state
import ./payment { Payment, PaymentForm }

pub view CostForm(payer: Person, edited: read Cost?, on.save: Cost, on.close) {
  var id = edited?.id else state.new_id()
  var kind = edited?.kind else Kind.rent
  var child = edited?.child else only_child()
  var as_opened = (@kind, @child)
  live name = state.name_of(payer)

  // A cost's own child stays on offer, so that correcting its amount can't move it to another.
  live in_care = children_in_care(state.household)
  live offered = state.people.filter(it => @in_care.has(it) or it.id == edited?.child)
  live lacks_child = @kind == :child_care and not @offered.any(it => it.id == @child)

  fn save(paid: Payment) {
    Payment { amount, interval } = paid
    cared_for = if @kind == :child_care { @child } else { none }
    on.save(Cost { id: @id, payer: payer.id, kind: @kind, child: cared_for, amount, interval })
  }

  <PaymentForm
    flow={:cost}
    name={@name}
    amount_label="Dollars in one payment, only {@name}’s own share"
    edited={edited.map(it => Payment { amount: it.amount, interval: it.interval })}
    has_changes={(@kind, @child) != @as_opened}
    problem={if @lacks_child { "Choose who the care is for." } else { none }}
    on.save={save(value)}
    on.close={on.close()}
  >
    <label>
      "Kind of cost"
      <select value={edit @kind}>
        for each in Kind.all if each != :child_care or each == @kind or not @offered.is_empty() {
          <option value={each.name}>{each.label}</option>
        }
      </select>
    </label>
    if @kind == :child_care {
      <Question asks="Who is the care for?">
        for each in @offered {
          <Choice
            type="radio"
            name="child"
            checked={@child == each.id}
            on.change={@child = each.id}
          >
            {state.name_of(each)}
          </Choice>
        }
        if @offered.is_empty() {
          <p>"Nobody in your household is under {costs.care_ends_at}."</p>
        }
      </Question>
    }
  </PaymentForm>
}

// Where there are several, none is chosen for the payer.
fn only_child() -> Id? {
  [child] = children_in_care(state.household) else return none
  child.id
}
