// The dialog in which one income is entered or corrected.
import unicode
import widgets/dialog
import ../parts { Choice, HoldOn, Question }
import ../rules/pay { Amount, Income, Interval, Source, dollars, read_amount }
import ../state

const months: List<Text> = [
  "Jan", "Feb", "Mar", "Apr", "May", "Jun", "Jul", "Aug", "Sep", "Oct", "Nov", "Dec",
]

table example(interval: Interval) -> Str? {
  :weekly          => "Like every Friday"
  :every_two_weeks => "Like every other Friday"
  :twice_a_month   => "Like the 1st and the 15th"
  else             => none
}

pub view IncomeForm(name: Str, edited: read Income?, on.save: Income, on.close) {
  var id = edited?.id else state.new_id()
  var source = edited?.source else Source.job
  var payer = edited?.payer else ""
  var typed = edited.map(it => "{it.amount}") else ""
  var interval = edited?.interval
  var as_opened = (@source, @payer, @typed, @interval)
  var has_tried = false
  live amount = read_amount(@typed)

  fn submit() {
    @has_tried = true
    if @amount is none { Window.focus("amount") }
    if @amount is some(amount) and @interval is some(interval) {
      on.save(Income { id: @id, source: @source, payer: unicode.trim(@payer), amount, interval })
    }
  }

  // A click outside does nothing, so that a slip of the thumb doesn't lose a half-filled form.
  <dialog.AlertDialog class="income-form" aria-label="{name}’s income" on.close={on.close()}>
    <form on.submit={submit()}>
      <h2>"{name}’s income"</h2>
      <div class="field-pair">
        <label>
          "Kind of income"
          <select value={edit @source}>
            for each in Source.all { <option value={each.name}>{each.label}</option> }
          </select>
        </label>
        <label>"Who pays it (optional)"<input autocomplete="off" value={edit @payer}/></label>
      </div>
      <label>
        if @source == :own_business {
          "Dollars each time, after business costs"
        } else {
          "Dollars in one payment, before taxes"
        }
        <input id="amount" inputmode="decimal" autocomplete="off" value={edit @typed}/>
      </label>
      if @has_tried and @amount is none {
        <p class="danger" role="alert">"Enter an amount such as 850 or 1,250.50."</p>
      }
      <Question asks="How often is it paid?">
        for each in Interval.all {
          <Choice
            type="radio"
            name="interval"
            aria-label={each.label}
            aria-description={example(each)}
            checked={@interval == each}
            on.change={@interval = each}
          >
            {each.label}
            if example(each) is some(hint) { <small>{hint}</small> }
          </Choice>
        }
      </Question>
      if @interval is some(interval) {
        <Paydays interval={interval} amount={@amount}/>
      } else if @has_tried {
        <p class="danger" role="alert">"Choose how often it’s paid."</p>
      }
      <footer>
        <button type="button" class="ghost" on.click={on.close()}>"Cancel"</button>
        <button class="primary">"Save income"</button>
      </footer>
    </form>
  </dialog.AlertDialog>
  <HoldOn what="income" is_unsaved={(@source, @payer, @typed, @interval) != @as_opened}/>
}

// A year of paydays as stacks of coins, which shows how the intervals differ.
view Paydays(interval: Interval, amount: Amount?) {
  <div class="paydays">
    <div class="year" aria-hidden="true">
      for month, count in pay.paydays_by_month(interval) key month {
        <div>
          <small>{months[month]}</small>
          for coin in 0..count { <span class="coin"></span> }
        </div>
      }
    </div>
    if interval == :every_two_weeks {
      <p>"Two months a year have a third payday, so this is more than twice a month."</p>
    }
    if amount is some(paid) {
      <output>
        if working(paid, interval) is some(arithmetic) { "{arithmetic} = " }
        "{dollars(pay.per_month(paid, interval))} a month"
      </output>
    }
  </div>
}

// The arithmetic behind a monthly figure. Monthly pay needs none.
pub fn working(amount: Amount, interval: Interval) -> Text? {
  if interval == :monthly { return none }
  "{dollars(amount)} × {interval.paydays_a_year.with_noun("payday", "paydays")} ÷ 12"
}
