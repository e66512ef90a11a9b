// Small views that several steps share.
import ./house/figure { Portrait }
import ./rules/person { Person }
import ./state

// The heading takes the focus as a step appears, so that a screen reader starts from there.
pub view Heading(title: Str, children: view()) {
  <hgroup class="heading">
    <h1 tabindex="-1" autofocus>{title}</h1>
    <p>children()</p>
  </hgroup>
}

pub view NameTag(person: Person) {
  <div class="name-tag">
    <Portrait person={person} everyone={state.answers.people}/>
    <div>
      <h2>{person.name}</h2>
      <small>
        if state.answers.is_applicant(person) {
          "You, age {person.age}"
        } else if person.age == 0 {
          "Under 1"
        } else {
          "Age {person.age}"
        }
      </small>
    </div>
  </div>
}
