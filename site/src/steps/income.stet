import ../parts { Choice, FootnoteList, Heading, Note, OnceAnswered, PersonCard, YesOrNo }
import ../rules/application { income_lines, monthly_total }
import ../rules/pay { Income }
import ../rules/person { Id, Person, working_age }
import ../rules/reasons { why_outside }
import ../state
import ./income_form { IncomeForm }
import ./payment { AddButton, Entry, PaymentRow, Total }
import ./removal

pub view IncomeStep() {
  var entry: Entry<Income>? = none

  <Heading title="What money comes in?">
    "Enter each payment the way it arrives, and we’ll do the math. Put support or benefits for a child under the adult who receives them."
  </Heading>
  <OnceAnswered before={:income}>
    for member in state.household if member.age >= working_age {
      <PersonCard person={member}>
        if member.is_asked_about_school() { <School teen={member}/> }
        if member.is_earner() {
          <Incomes earner={member} on.open={@entry = Entry { person: member.id, edited: value }}/>
        }
      </PersonCard>
    }
    <Total
      label="Your household’s income each month"
      monthly={monthly_total(income_lines(state.household))}
    />
    <NotAsked/>
  </OnceAnswered>

  // The form is outside the cards, since an answer in another tab can take those away.
  if @entry is some(entry) and state.answers.find(entry.person) is some(earner) {
    <IncomeForm
      key={(earner.id, entry.edited?.id)}
      name={state.name_of(earner)}
      edited={entry.edited}
      on.save={
        state.answer(earner.id, :income(value))
        @entry = none
      }
      on.close={@entry = none}
    />
  }
}

view School(teen: Person) {
  <YesOrNo
    asks="Is {state.name_of(teen)} in school?"
    answer={teen.is_in_school}
    on.answer={state.answer(teen.id, :in_school(value))}
  />
  if teen.is_in_school == true {
    <Note>"Then nothing that {state.name_of(teen)} earns is counted."</Note>
  }
}

view Incomes(earner: Person, on.open: Income?) {
  live name = state.name_of(earner)

  for income in earner.incomes {
    <PaymentRow
      flow={:income}
      title={income.title()}
      amount={income.amount}
      interval={income.interval}
      on.correct={on.open(income)}
      on.remove={remove(earner.id, income)}
    />
  }
  <div class="row">
    <AddButton flow={:income} name={@name} on.add={on.open(none)}/>
    if earner.incomes.is_empty() {
      <Choice
        type="checkbox"
        checked={earner.has_no_income}
        on.change={state.answer(earner.id, :no_income(checked))}
      >
        "{@name} has no income"
      </Choice>
    }
  </div>
}

fn remove(earner: Id, income: Income) {
  removal.with_undo(
    income.title(),
    remove: :answer(earner, :income_removed(income.id)),
    undo: :answer(earner, :income(income)),
  )
}

view NotAsked() {
  <FootnoteList
    title="Income we don’t need"
    sentences={state.people.filter_map(person => why_not_asked(person))}
  />
}

fn why_not_asked(person: Person) -> Text? {
  reason = if why_outside(person, state.household) is some(outside) {
    outside
  } else if person.age < working_age {
    "is under {working_age}"
  } else if person.is_asked_about_school() and person.is_in_school == true {
    "is in school"
  } else {
    return none
  }

  kept = if person.incomes.is_empty() {
    ""
  } else {
    " The income you entered stays in your draft, and out of the application."
  }

  "{state.name_of(person)} {reason}.{kept}"
}
