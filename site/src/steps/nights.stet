import icons { Icon }
import ../parts { Heading, Note, PersonCard, Question, YesOrNo }
import ../rules/person { Person, adult_age, fortnight_of, nights_in_fortnight }
import ../rules/reasons { nights_sentence }
import ../state

const weekdays: List<Text> = [
  "Monday", "Tuesday", "Wednesday", "Thursday", "Friday", "Saturday", "Sunday",
]

data Routine { key label: Text, nights: List<Int> }

const routines: List<Routine> = [
  Routine { label: "Every night", nights: List.filled_by(nights_in_fortnight, night => night) },
  Routine { label: "School nights", nights: [0, 1, 2, 3, 6, 7, 8, 9, 10, 13] },
  Routine { label: "Every other week", nights: [0, 1, 2, 3, 4, 5, 6] },
  Routine { label: "Weekends", nights: [4, 5, 11, 12] },
]

pub view NightsStep() {
  live children = state.people.filter(person => not person.is_adult())

  <Heading title="Which nights are the children here?">
    "A child counts in just one home, the one where they sleep most. Think of a usual two weeks."
  </Heading>
  if @children.is_empty() {
    <Note>"Nobody you’ve listed is under {adult_age}, so there’s nothing to ask here."</Note>
  }
  for child in @children {
    <PersonCard person={child}>
      <Routines child={child}/>
      <Calendar child={child}/>
      <Outcome child={child}/>
    </PersonCard>
  }
}

view Routines(child: Person) {
  <Question asks="Pick a routine, or mark the nights one by one.">
    for routine in routines {
      nights = fortnight_of(routine.nights)
      <button
        class="routine"
        aria-pressed={child.nights == nights}
        on.click={state.answer(child.id, :nights(nights))}
      >
        {routine.label}
      </button>
    }
  </Question>
}

view Calendar(child: Person) {
  <div class="calendar">
    for night in 0..nights_in_fortnight {
      day = weekdays[night % 7]
      is_here = child.nights is some(nights) and nights[night]
      <button
        class="plain"
        aria-label="{day}, week {night / 7 + 1}"
        aria-pressed={is_here}
        on.click={state.answer(child.id, :night(night, not is_here))}
      >
        <Icon name={icons.moon}/>{day.first_bytes(3)}
      </button>
    }
  </div>
}

view Outcome(child: Person) {
  name = state.name_of(child)

  if child.nights is none { return }
  if child.splits_nights_evenly() {
    <YesOrNo
      asks="That’s exactly half. Does {name}’s school or doctor have this as their main address?"
      answer={child.is_registered_here}
      on.answer={state.answer(child.id, :registered_here(value))}
    />
    if child.is_registered_here is none { return }
  }
  <Note>
    {
      nights_sentence(child, state.people)
        else "{name} sleeps here every night, and so counts here."
    }
  </Note>
}
