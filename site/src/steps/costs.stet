import ../award { Award }
import ../parts { FootnoteList, Heading, Note, OnceAnswered, PersonCard }
import ../rules/application { prepare }
import ../rules/costs { Cost, care_ends_at, cost_lines }
import ../rules/pay { dollars }
import ../rules/person { Person, adult_age }
import ../rules/reasons { why_outside }
import ../shares { NotesOnShare, as_a_share, as_a_share_with_interval, with_every_share }
import ../state
import ./cost_form { CostForm }
import ./payment { AddButton, Entry, PaymentRow, Total }
import ./removal

pub view CostsStep() {
  var entry: Entry<Cost>? = none
  live prepared = prepare(state.answers)
  live payers = state.household.filter(member => member.is_adult())

  <Heading title="What do you pay for?">
    "Rent or a mortgage, utilities and child care can raise your award. This step is optional. If people share a bill, split it evenly or enter only each one’s own share."
  </Heading>
  <OnceAnswered before={:costs}>
    for payer in @payers {
      <PersonCard person={payer}>
        <Costs payer={payer} on.open={@entry = Entry { person: payer.id, edited: value }}/>
      </PersonCard>
    }
    <Total
      label="Costs that count each month"
      monthly={costs.total(cost_lines(state.answers.costs, state.household))}
    />
    <PaidByOthers payers={@payers}/>
    if @prepared is some(ready) { <Award application={ready}/> }
  </OnceAnswered>

  // The form is outside the cards, since an answer in another tab can take those away.
  if @entry is some(entry) and state.answers.find(entry.person) is some(payer) {
    <CostForm
      key={(payer.id, entry.edited?.id)}
      payer={payer}
      edited={entry.edited}
      on.save={
        state.change(:save_bill(value))
        @entry = none
      }
      on.close={@entry = none}
    />
  }
}

view Costs(payer: Person, on.open: Cost?) {
  for cost in state.answers.costs if cost.payer == payer.id {
    <PaymentRow
      flow={:cost}
      title={title_of(cost)}
      amount={cost.amount}
      interval={cost.interval}
      remark={as_a_share(cost)}
      on.correct={on.open(cost)}
      on.remove={remove(cost)}
    />
    if why_not_counted(cost) is some(reason) {
      <Note>"{title_of(cost)} doesn’t count, because {reason}. It stays in your draft."</Note>
    }
    <NotesOnShare cost={cost}/>
  }
  <div class="row">
    <AddButton flow={:cost} name={state.name_of(payer)} on.add={on.open(none)}/>
  </div>
}

fn remove(cost: Cost) {
  bill = state.answers.bill(cost.bill_id())
  removal.with_undo(
    title_of(cost) + with_every_share(bill),
    remove: :remove_bill(bill.id),
    undo: :save_bill(bill),
  )
}

// The costs of those who have no card.
view PaidByOthers(payers: [Person]) {
  others = state.people.filter(person => not payers.has(person))

  <FootnoteList
    title="Kept in your draft"
    sentences={others.flat_map(payer => sentences_on(payer))}
  />
}

fn sentences_on(payer: Person) -> List<Text> {
  state.answers.costs.filter(cost => cost.payer == payer.id).filter_map(cost => {
    paid = "{dollars(cost.monthly())} a month paid by {state.name_of(payer)}"
    whole = as_a_share_with_interval(cost)
    "{title_of(cost)}, {paid}{whole}, doesn’t count, because {try why_not_counted(cost)}."
  })
}

fn title_of(cost: Cost) -> Text {
  costs.title(cost.kind, child_of(cost).map(child => state.name_of(child)))
}

fn child_of(cost: Cost) -> Person? { state.answers.find(try cost.child) }

fn why_not_counted(cost: Cost) -> Text? {
  if cost.counts_for(state.household) { return none }
  payer = try state.answers.find(cost.payer)
  if why_outside(payer, state.household) is some(reason) {
    return "{state.name_of(payer)} {reason}"
  }

  if not payer.is_adult() { return "{state.name_of(payer)} is under {adult_age}" }
  child = try child_of(cost)
  "{state.name_of(child)} {why_outside(child, state.household) else "is {care_ends_at} or older"}"
}
