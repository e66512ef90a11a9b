import ../house/figure { Portrait }
import ../house/groups { groups }
import ../parts { Heading, OnceAnswered }
import ../rulebook { Rule, RuleBadge, Rulebook, rule_behind }
import ../rules/person { Person }
import ../rules/reasons { nights_sentence, why_apart, why_together }
import ../state
import ../words { and_list }

pub view HouseholdsStep() {
  <Heading title="Who counts as one household">
    "Anyone tied to you by a rule is in your household, and so is anyone tied to them. If something looks wrong, go back and change it."
  </Heading>
  <OnceAnswered before={:households}>
    for group in groups(state.answers) key group.people[0].id {
      match group.standing {
        :own => <OwnHousehold/>
        :separate | :unsettled => <SeparateHousehold people={group.people}/>
        :elsewhere => <Visitors people={group.people}/>
      }
    }
  </OnceAnswered>
  <details><summary>"Read the program’s rules"</summary><Rulebook/></details>
}

view OwnHousehold() {
  applicant = state.household.first() else return

  <section class="card stack own" aria-label="Your household">
    <hgroup>
      <h2>"Your household: {state.household.size.with_noun("person", "people")}"</h2>
      <p>"This is who goes on the application."</p>
    </hgroup>
    <ul>
      <Findings person={applicant}>
        <Finding says="{state.name_of(applicant)} is applying."/>
      </Findings>
      <WhyTogether people={state.household}/>
    </ul>
  </section>
}

view SeparateHousehold(people: [Person]) {
  names = and_list(people.map(person => state.name_of(person)))

  <section class="card stack" aria-label="Separate household: {names}">
    <hgroup>
      <h2>"Separate household: {names}"</h2>
      <p>
        "They don’t buy food with anyone in your household, and no family rule ties them to it. They can apply for themselves."
      </p>
    </hgroup>
    <div>
      for sentence in why_apart(state.answers, people, state.household) {
        <p class="apart">{sentence}</p>
      }
    </div>
    if people.size > 1 { <ul><WhyTogether people={people}/></ul> }
  </section>
}

view Visitors(people: [Person]) {
  <section class="card stack" aria-label="Counted at another home">
    <hgroup>
      <h2>"Counted at another home"</h2>
      <p>"A child belongs to just one household, so their other home can apply for them."</p>
    </hgroup>
    <ul>
      for child in people { <Findings person={child}/> }
    </ul>
  </section>
}

view WhyTogether(people: [Person]) {
  for reason in why_together(state.answers, people) key reason.person.id {
    <Findings person={reason.person}>
      <Finding says={reason.sentence(state.people)} rule={rule_behind(reason.tie)}/>
    </Findings>
  }
}

// One row for a person, which ends with what their nights decide if they have another home.
view Findings(person: Person, children: view()) {
  <li>
    <Portrait person={person} everyone={state.answers.people}/>
    <div class="findings">
      children()
      if nights_sentence(person, state.people) is some(sentence) {
        <Finding says={sentence} rule={:nights}/>
      }
    </div>
  </li>
}

view Finding(says: Str, rule: Rule? = none) {
  <div class="finding">
    <p>{says}</p>
    if rule is some(applied) { <RuleBadge rule={applied}/> }
  </div>
}
