import icons { Icon }
import ../award { Award }
import ../paper { ApplicationSheet, ProofsSheet }
import ../parts { Footnote, Heading, OnceAnswered }
import ../rules/application { prepare }
import ../shares { NotesOnBills }
import ../state
import ../words { and_list }

pub view ApplicationStep() {
  live prepared = prepare(state.answers)

  <Heading title="Your application">
    "Check it, print it and sign it. Then bring it in with the proofs on the last sheet."
  </Heading>
  <OnceAnswered before={:application}>
    if @prepared is some(ready) {
      <NotesOnBills/>
      <Award application={ready}/>
      <Contact/>
      <ApplicationSheet application={ready}/>
      <ProofsSheet documents={ready.documents}/>
      <LeftOut/>
    }
  </OnceAnswered>
}

view Contact() {
  var has_tried = false
  live needs_address = state.answers.address.is_blank()

  fn print() {
    @has_tried = true
    if @needs_address { Window.focus("address") } else { Window.print() }
  }

  <section class="card stack screen-only" aria-label="How to reach you">
    <div class="field-pair">
      <label>
        "Home address"
        <input
          id="address"
          autocomplete="street-address"
          value={state.answers.address}
          on.input={state.change(:address(value))}
        />
      </label>
      <label>
        "Phone (optional)"
        <input
          type="tel"
          autocomplete="tel"
          value={state.answers.phone}
          on.input={state.change(:phone(value))}
        />
      </label>
    </div>
    if @has_tried and @needs_address {
      <p class="danger" role="alert">"Enter your address before you print."</p>
    }
    <div class="row">
      <button class="primary" on.click={print()}>
        <Icon name={icons.printer}/>"Print or save as PDF"
      </button>
    </div>
  </section>
}

view LeftOut() {
  names = state.people
    .filter(person => not state.household.has(person))
    .map(person => state.name_of(person))

  if names.is_empty() { return }

  <Footnote title="Kept in your draft" is_screen_only>
    <p>
      "Your answers about {and_list(names)} aren’t on these sheets. They stay in this browser, in case things change."
    </p>
  </Footnote>
}
