// What surrounds each step: the list of steps above it, and the way on below it.
import icons { Icon }
import ./house/picture { House }
import ./rules/gaps { Step }
import ./state

pub view StepFrame(step: Step, children: view()) {
  <title>"{step.label} · Common Table"</title>
  <Progress current={step}/>
  <div class="workspace" class.house-first={step == :households}>
    <main>
      children()
      <WayOn step={step}/>
    </main>
    <aside aria-label="Your home so far">
      <House draft={state.answers}/>
      <p class="muted">
        "People who sit together are one household. They take their seats as you answer."
      </p>
    </aside>
  </div>
}

view Progress(current: Step) {
  <nav class="progress" aria-label="Steps">
    <ol>
      for step in Step.all {
        is_done =
          step.is_before(current) and state.open_questions.all(gap => step.is_before(gap.step))
        <li class.done={is_done}>
          <a
            href="?step={step.name}"
            aria-current={if step == current { "step" }}
            aria-label={step.label}
            aria-description={if is_done { "Done" }}
          >
            <span class="marker">
              if is_done { <Icon name={icons.check}/> } else { "{Int(step) + 1}" }
            </span>
            <span class="name">{step.label}</span>
          </a>
        </li>
      }
    </ol>
  </nav>
}

view WayOn(step: Step) {
  live has_children = state.people.any(person => not person.is_adult())
  live route = Step.all.filter(each => each != :nights or @has_children)
  live left = state.open_questions.count(gap => gap.step == step)

  <footer class="way-on">
    if @route.last_where(each => each.is_before(step)) is some(previous) {
      <a class="button ghost" href="?step={previous.name}"><Icon name={icons.arrow_left}/>"Back"</a>
    }
    <span class="left muted" role="status">
      if @left > 0 { "{@left.with_noun("question", "questions")} left" }
    </span>
    if @route.first_where(each => step.is_before(each)) is some(next) {
      <a class="button" class.primary={@left == 0} href="?step={next.name}">
        "Next: {next.label}"<Icon name={icons.arrow_right}/>
      </a>
    }
  </footer>
}
