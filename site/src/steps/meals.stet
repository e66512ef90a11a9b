import ../parts { Choice, Heading, Note, PersonCard, Question }
import ../rules/person { Person }
import ../rules/ties { share_food, shops_with_anyone }
import ../state
import ../words { and_list }

live adults = state.people.filter(person => person.is_adult())

pub view MealsStep() {
  live others = @adults.filter(adult => not state.answers.is_applicant(adult))

  <Heading title="Who buys food together?">
    "Together means sharing the cost of most groceries and meals. A Sunday dinner or a shared fridge doesn’t count."
  </Heading>
  if @others.is_empty() {
    <Note>"No other adults live here, so there’s nothing to ask."</Note>
  }
  for adult in @others {
    <PersonCard person={adult}><Baskets adult={adult}/></PersonCard>
  }
}

view Baskets(adult: Person) {
  rest = @adults.filter(other => other.id != adult.id)

  <Question asks="Who does {state.name_of(adult)} buy food with?">
    for basket in baskets(rest) key basket[0].id {
      <MealsChoice
        adult={adult}
        is_shown={share_food(adult, basket[0])}
        on.pick={state.change(:shop_with(adult.id, basket[0].id))}
      >
        {label_for(basket)}
      </MealsChoice>
    }
    <MealsChoice
      adult={adult}
      is_shown={adult.shops_alone and not shops_with_anyone(state.answers, adult)}
      on.pick={state.change(:shop_alone(adult.id))}
    >
      "On their own"
    </MealsChoice>
  </Question>
}

// A choice can be shown because of someone else's answer, and picking it makes it this adult's own.
// A radio that's already checked fires no change, and Space doesn't even click it.
view MealsChoice(adult: Person, is_shown: Bool, on.pick, children: view()) {
  <Choice
    type="radio"
    name="basket-{adult.id}"
    checked={is_shown}
    on.click={on.pick()}
    on.keydown.space={on.pick()}
  >
    children()
  </Choice>
}

fn baskets(people: [Person]) -> List<List<Person>> {
  var found = List<List<Person>>()
  for person in people {
    match found.find_where(basket => share_food(basket[0], person)) {
      some(at) => found[at].push(person)
      none => found.push([person])
    }
  }

  found
}

// "With Cy" alone would also be true of someone who buys food with both Cy and the applicant.
fn label_for(basket: [Person]) -> Text {
  names = and_list(basket.map(person => you_or_name(person)))
  has_you = basket.any(person => state.answers.is_applicant(person))
  if has_you { "With {names}" } else { "With {names}, but not you" }
}

fn you_or_name(person: Person) -> Text {
  if state.answers.is_applicant(person) { "you" } else { state.name_of(person) }
}
