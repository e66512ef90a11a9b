import icons { Icon }
import widgets/dialog
import widgets/toasts
import ./frame { StepFrame }
import ./rules/gaps { Step }
import ./steps/family { FamilyStep }
import ./steps/finish { ApplicationStep }
import ./steps/households { HouseholdsStep }
import ./steps/income { IncomeStep }
import ./steps/meals { MealsStep }
import ./steps/nights { NightsStep }
import ./steps/people { PeopleStep }

// The step is in the query string, so that Back works and any static host can serve the page.
view Page(step: Step = :people) at "/" {
  <header class="masthead">
    <a class="wordmark" href="/"><Icon name={icons.soup}/>"Common Table"</a>
  </header>
  <StepFrame step={step}>
    match step {
      :people => <PeopleStep/>
      :nights => <NightsStep/>
      :family => <FamilyStep/>
      :meals => <MealsStep/>
      :households => <HouseholdsStep/>
      :income => <IncomeStep/>
      :application => <ApplicationStep/>
    }
  </StepFrame>
  <dialog.ConfirmDialog/>
  <toasts.ToastList/>
}
