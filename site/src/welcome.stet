import icons { Icon }
import router
import ./house/picture { House }
import ./rulebook { Rulebook }
import ./rules/example
import ./state

pub view Welcome() {
  <title>"Common Table: apply for food assistance"</title>
  <main class="welcome">
    <div class="hero">
      <div class="pitch">
        <h1>"One roof isn’t always one household."</h1>
        <p>
          "Tell us who lives with you and who buys food together. We’ll work out who counts, explain why, and ask only for the income that matters. You’ll leave with an estimate of your award, an application and a short list of proofs to bring."
        </p>
        <div class="row"><WaysIn/></div>
        <small>
          "Common Table is a made-up food assistance program. Your answers are saved in this browser, and are sent nowhere."
        </small>
      </div>
      <Demonstration/>
    </div>
    <section>
      <h2>"All nine rules, in plain words"</h2>
      <Rulebook/>
    </section>
  </main>
}

view WaysIn() {
  if state.people.is_empty() {
    <a class="button primary" href="?step=people">
      "Start an application"<Icon name={icons.arrow_right}/>
    </a>
    <button on.click={open_example()}>"Try it with this family"</button>
  } else {
    next = state.open_questions.first()?.step else :application
    <a class="button primary" href="?step={next.name}">
      "Continue your draft"<Icon name={icons.arrow_right}/>
    </a>
  }
}

fn open_example() {
  state.change(:open_example)
  router.push("?step=households")
}

// The example family, with answers to play with. None of it is saved.
view Demonstration() {
  var what_if = example.WhatIf {}

  <div class="demonstration">
    <House draft={example.supposing(@what_if)}/>
    <div class="what-if" role="group" aria-label="What if">
      <strong>"What if…"</strong>
      <label>
        <input type="checkbox" role="switch" checked={edit @what_if.marcus_shares}/>
        "Marcus bought food with Dana?"
      </label>
      <label>
        <input type="checkbox" role="switch" checked={edit @what_if.nia_is_older}/>
        "Nia, who buys her own food, turned 22?"
      </label>
      <label>
        <input type="checkbox" role="switch" checked={edit @what_if.sofia_stays}/>
        "Sofia stayed on school nights?"
      </label>
    </div>
  </div>
}
