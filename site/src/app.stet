import icons { Icon }
import router
import widgets/dialog
import widgets/toasts
import ./frame { StepFrame }
import ./rules/gaps { Step }
import ./state
import ./steps/costs { CostsStep }
import ./steps/family { FamilyStep }
import ./steps/finish { ApplicationStep }
import ./steps/households { HouseholdsStep }
import ./steps/income { IncomeStep }
import ./steps/meals { MealsStep }
import ./steps/nights { NightsStep }
import ./steps/people { PeopleStep }
import ./welcome { Welcome }

// No screen saves anything but a Change, or erases a person or the draft without asking.
claim never uses Storage.set except [state.change, state.erase]
claim before state.change(made) { made is not :remove(_) or dialog.confirm returned true }
claim before state.erase() { dialog.confirm returned true }

// The step is in the query string, so that Back works and any static host can serve the page.
view Page(step: Step?) at "/" {
  <Masthead/>
  match step {
    some(current) => <StepFrame step={current}><Questions step={current}/></StepFrame>
    none => <Welcome/>
  }
  <dialog.ConfirmDialog/>
  <toasts.ToastList/>
}

view Questions(step: Step) {
  match step {
    :people => <PeopleStep/>
    :nights => <NightsStep/>
    :family => <FamilyStep/>
    :meals => <MealsStep/>
    :households => <HouseholdsStep/>
    :income => <IncomeStep key={state.answers.applicant_id}/>
    :costs => <CostsStep key={state.answers.applicant_id}/>
    :application => <ApplicationStep/>
  }
}

view Masthead() {
  <header class="masthead">
    <a class="wordmark" href="/"><Icon name={icons.soup}/>"Common Table"</a>
    if not state.people.is_empty() or state.is_unreadable {
      <button class="ghost" on.click={start_over()}>"Start over"</button>
    }
    if state.is_unreadable {
      <p class="alert warning" role="alert">
        "Your saved draft couldn’t be read, so this is a new one."
      </p>
    }
  </header>
}

action start_over() {
  skip if running

  detail = "This erases every answer from this browser, and can’t be undone."
  if await dialog.confirm(
    "Start over?",
    detail: detail,
    accept: "Erase my answers",
    is_destructive: true,
  ) {
    state.erase()
    router.push("/")
  }
}
