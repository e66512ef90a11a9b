// Small views that several steps share.
import router
import widgets/dialog
import ./house/figure { Portrait }
import ./rules/gaps { Step }
import ./rules/person { Person }
import ./state

// The heading takes the focus as a step appears, so that a screen reader starts from there.
pub view Heading(title: Str, children: view()) {
  <hgroup class="heading">
    <h1 tabindex="-1" autofocus>{title}</h1>
    <p>children()</p>
  </hgroup>
}

pub view NameTag(person: Person) {
  <div class="name-tag">
    <Portrait person={person} everyone={state.answers.people}/>
    <div>
      <h2>{person.name}</h2>
      <small>
        if state.answers.is_applicant(person) {
          "You, age {person.age}"
        } else if person.age == 0 {
          "Under 1"
        } else {
          "Age {person.age}"
        }
      </small>
    </div>
  </div>
}

// The questions about one person.
pub view PersonCard(person: Person, children: view()) {
  <section class="card stack" aria-label={person.name}>
    <NameTag person={person}/>
    children()
  </section>
}

pub view Question(asks: Str, children: view()) {
  <fieldset class="question">
    <legend>{asks}</legend>
    <div class="choices">children()</div>
  </fieldset>
}

// A radio button or a checkbox, drawn large enough for a thumb.
pub view Choice(children: view(), ...input) {
  <label class="choice"><input .../><span>children()</span></label>
}

pub view YesOrNo(asks: Str, answer: Bool?, on.answer: Bool) {
  var group = state.new_id()

  <Question asks={asks}>
    <Choice
      type="radio"
      name="yes-or-no-{@group}"
      checked={answer == true}
      on.change={on.answer(true)}
    >
      "Yes"
    </Choice>
    <Choice
      type="radio"
      name="yes-or-no-{@group}"
      checked={answer == false}
      on.change={on.answer(false)}
    >
      "No"
    </Choice>
  </Question>
}

// What follows from the answers, or why there's nothing to ask.
pub view Note(children: view()) {
  <p class="note" role="status">children()</p>
}

// A box at the foot of a step, about what the step leaves out.
pub view Footnote(title: Str, is_screen_only: Bool = false, children: view()) {
  <section class="footnote" class.screen-only={is_screen_only} aria-label={title}>
    <h2>{title}</h2>
    children()
  </section>
}

// There's no box unless there's something to list.
pub view FootnoteList(title: Str, sentences: [Text]) {
  if sentences.is_empty() { return }

  <Footnote title={title}>
    <ul>
      for at, sentence in sentences key at { <li>{sentence}</li> }
    </ul>
  </Footnote>
}

// Draws its children once the earlier steps are finished, and until then links to what's missing.
pub view OnceAnswered(before: Step, children: view()) {
  missing = state.open_questions.filter(gap => gap.step.is_before(before))

  if missing.is_empty() {
    children()
  } else {
    <section class="card stack" aria-label="Still to answer">
      <h2>"First, we need to know"</h2>
      <ul class="missing">
        for at, gap in missing key at {
          <li><a href="?step={gap.step.name}">{gap.question}</a></li>
        }
      </ul>
    </section>
  }
}

// Leaving a form without saving it would otherwise keep something off the application unnoticed.
pub view HoldOn(what: Str, is_unsaved: Bool) {
  live leaving = router.hold_before_leaving(is_unsaved, "Leave without saving this {what}?")

  if @leaving.is_held {
    <dialog.AlertDialog class="confirm" aria-label="Not saved yet" on.close={@leaving.cancel()}>
      <h2>"This {what} isn’t saved yet"</h2>
      <p>"If you go on now, what you’ve typed will be lost."</p>
      <div class="confirm-buttons">
        <button on.click={@leaving.go_on()}>"Go on anyway"</button>
        <button class="primary" autofocus on.click={@leaving.cancel()}>"Stay and finish"</button>
      </div>
    </dialog.AlertDialog>
  }
}
