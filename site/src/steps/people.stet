import icons { Icon }
import unicode
import widgets/dialog
import ../parts { Heading, HoldOn, NameTag, Note }
import ../rules/person { Age, Person, adult_age }
import ../state

pub view PeopleStep() {
  live is_first = state.answers.applicant() is none

  <Heading title="Who lives at home?">
    "List everyone who lives here, even housemates. List children who stay only some nights if they’re under {adult_age}, and anyone older only if they sleep here most nights. We’ll work out who counts."
  </Heading>
  if not state.people.is_empty() {
    <ul class="card roster" tabindex="-1" aria-label="People at home">
      for person in state.people { <Row person={person}/> }
    </ul>
  }
  <section class="card stack">
    <h2>
      if @is_first { "Start with yourself" } else { "Add someone, in any order" }
    </h2>
    <PersonForm is_you={@is_first} on.save={add(value.0, value.1)}>
      <button class.primary={@is_first}><Icon name={icons.plus}/>"Add"</button>
    </PersonForm>
  </section>
}

fn add(name: Str, age: Age) {
  added = Person { id: state.new_id(), name, age }
  state.change(:add(added))
  Window.focus("new-name")
}

view Row(person: Person) {
  var is_editing = false
  live is_you = state.answers.is_applicant(person)

  fn save(name: Str, age: Age) {
    state.answer(person.id, :name_and_age(name, age))
    @is_editing = false
  }

  <li>
    if @is_editing {
      <PersonForm person={person} is_you={@is_you} on.save={save(value.0, value.1)}>
        <button>"Save"</button>
        <button type="button" class="ghost" on.click={@is_editing = false}>"Cancel"</button>
      </PersonForm>
    } else {
      <NameTag person={person}/>
      <button class="ghost icon" aria-label="Edit {person.name}" on.click={@is_editing = true}>
        <Icon name={icons.pencil}/>
      </button>
      if not @is_you {
        <button class="ghost icon" aria-label="Remove {person.name}" on.click={remove(person)}>
          <Icon name={icons.trash}/>
        </button>
      }
      if person.may_sleep_elsewhere() {
        name = state.name_of(person)
        <Note>
          "{name} is {adult_age} or older, and so now counts as living here. Remove {name} if they mostly sleep elsewhere."
        </Note>
      }
    }
  </li>
}

action remove(person: Person) {
  skip if running

  detail = "Every answer about them will be erased too."
  if await dialog.confirm(
    "Remove {person.name}?",
    detail: detail,
    accept: "Remove",
    is_destructive: true,
  ) {
    state.change(:remove(person.id))
  }
}

// Edits `person`, or else describes someone new. Its children are its buttons.
view PersonForm(person: read Person? = none, is_you: Bool, on.save: (Text, Age), children: view()) {
  var name = person?.name else ""
  var age = person.map(it => "{it.age}") else ""
  var problem: Text? = none
  live is_unsaved = (@name, @age) != (person.map(it => (it.name, "{it.age}")) else ("", ""))

  fn submit() {
    tidy_name = unicode.trim(@name)
    @problem = name_problem(tidy_name, person) else age_problem(@age, is_you)
    if @problem is none and read_age(@age) is some(years) {
      on.save((tidy_name, years))
      (@name, @age) = ("", "")
    }
  }

  <form class="person-form" on.submit={submit()}>
    <label>
      if is_you { "Your full name" } else { "Full name" }
      <input
        id={if person is none { "new-name" }}
        autofocus={person is not none}
        autocomplete="off"
        value={edit @name}
      />
    </label>
    <label>
      if is_you { "Your age" } else { "Age" }
      <input inputmode="numeric" autocomplete="off" value={edit @age}/>
    </label>
    <div class="row">children()</div>
    if @problem is some(problem) { <p class="danger" role="alert">{problem}</p> }
  </form>
  <HoldOn what="person" is_unsaved={@is_unsaved}/>
}

fn name_problem(name: Str, edited: read Person?) -> Text? {
  if name.is_empty() { return "Enter a name." }
  namesake = try state.people.first_where(
    other => other.id != edited?.id and unicode.name_key(other.name) == unicode.name_key(name)
  )
  "{namesake.name} is already listed. For someone else, add a middle name or “Jr.”"
}

fn read_age(text: Str) -> Age? { Age.of(try text.trim().to_int()) }

fn age_problem(text: Str, is_applicant: Bool) -> Text? {
  age = read_age(text) else return "Enter an age in whole years. For a baby, enter 0."
  if is_applicant and age < adult_age {
    return "The person who applies has to be {adult_age} or older."
  }

  none
}
