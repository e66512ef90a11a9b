import ../parts { Choice, Heading, Note, PersonCard, Question }
import ../rules/gaps { Misfit, misfits, parents_question }
import ../rules/kin { Kin }
import ../rules/person { Id, Person, independent_age }
import ../rules/relatives
import ../rules/ties
import ../state

live residents = state.people.filter(person => person.lives_here())
live others = state.people.filter(person => relatives.is_asked_about_kin(state.answers, person))

pub view FamilyStep() {
  <Heading title="How is everyone related?">
    "Couples always count together, and so do parents and their children under {independent_age}."
  </Heading>
  if @others.is_empty() {
    <Note>"Nobody else lives here, so there’s nothing to ask."</Note>
  }

  applicant = state.answers.applicant() else return
  doubts = misfits(state.answers)

  for person in @others {
    <PersonCard person={person}>
      <div class="field-pair">
        <KinToApplicant person={person} applicant={applicant}/>
        <Partner person={person} applicant={applicant}/>
      </div>
      if person.lives_here() {
        <Parents child={person}/>
        if ties.needs_caregiver(state.answers, person) { <Caregiver child={person}/> }
      }
      for misfit in doubts if misfit.person.id == person.id key misfit.other.id {
        <Doubt misfit={misfit}/>
      }
    </PersonCard>
  }
}

view KinToApplicant(person: Person, applicant: Person) {
  <label>
    "{state.name_of(person)} is your…"
    <select
      value={state.answers.kin(person.id, applicant.id)}
      on.change={set_kin(person.id, value, applicant.id)}
    >
      <option value="">"Choose one"</option>
      for kin in Kin.all {
        is_taken = kin == :partner and not state.answers.are_free_to_pair(person.id, applicant.id)
        <option value={kin.name} disabled={is_taken}>
          if is_taken { "{kin.label} (one of you already has one)" } else { {kin.label} }
        </option>
      }
    </select>
  </label>
}

fn set_kin(person: Id, answer: Kin?, other: Id) {
  state.change(match answer {
    some(kin) => :relate(person, kin, other)
    none => :unrelate(person, other)
  })
}

fn candidates(kin: Kin, person: Person) -> List<Person> {
  @others.filter(other => relatives.is_offered(state.answers, other, kin, person))
}

view Partner(person: Person, applicant: Person) {
  offered = candidates(:partner, person)
    .filter(other => not state.answers.has_partner_besides(other.id, person.id))

  if offered.is_empty() or ties.are_partners(state.answers, person, applicant) { return }

  chosen = offered.first_where(other => ties.are_partners(state.answers, person, other))?.id

  <label>
    "{state.name_of(person)}’s spouse or partner"
    <select value={chosen} on.change={set_partner(person.id, value)}>
      <option value="">"Nobody here"</option>
      for other in offered { <option value={other.id}>{other.name}</option> }
    </select>
  </label>
}

fn set_partner(person: Id, answer: Id?) {
  state.change(:make_single(person))
  if answer is some(partner) { state.change(:relate(person, :partner, partner)) }
}

// A parent who has been named stays in view after an age is corrected, so that it can be undone.
view Parents(child: Person) {
  offered = candidates(:parent, child)
  is_ticked = relatives.has_ticked_parent(state.answers, child.id)

  if offered.is_empty() or (child.age >= independent_age and not is_ticked) { return }

  ids = offered.map(parent => parent.id)

  <Question asks={parents_question(state.name_of(child))}>
    for parent in offered {
      <Choice
        type="checkbox"
        checked={ties.is_parent(state.answers, parent, child)}
        on.change={set_kin(parent.id, if checked { :parent } else { none }, child.id)}
      >
        {state.name_of(parent)}
      </Choice>
    }
    <Choice
      type="checkbox"
      checked={relatives.has_nobody_else(state.answers, child)}
      disabled={is_ticked}
      on.change={state.change(:rule_out_parents(child.id, if checked { ids } else { [] }))}
    >
      "Nobody else"
    </Choice>
  </Question>
}

view Caregiver(child: Person) {
  <Question asks="With no parent here, who looks after {state.name_of(child)}?">
    for adult in @residents if adult.is_adult() {
      <Choice
        type="radio"
        name="caregiver-{child.id}"
        checked={child.caregiver == adult.id}
        on.change={state.answer(child.id, :caregiver(adult.id))}
      >
        if state.answers.is_applicant(adult) { "I do" } else { "{state.name_of(adult)} does" }
      </Choice>
    }
  </Question>
}

view Doubt(misfit: Misfit) {
  <div class="alert warning row" role="alert">
    <span>"{misfit.question(state.answers)} Check their ages, or change the answer."</span>
    <button class="small" on.click={set_kin(misfit.person.id, none, misfit.other.id)}>
      "Clear this answer"
    </button>
  </div>
}
