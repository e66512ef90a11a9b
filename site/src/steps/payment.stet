// An amount that's paid at an interval: the dialog in which it's entered, and the row that shows
// it.
import icons { Icon }
import widgets/dialog
import ../parts { Choice, HoldOn, Question }
import ../rules/pay { Amount, Interval, Usd, dollars, read_amount }
import ../rules/person { Id }

const months: List<Text> = [
  "Jan", "Feb", "Mar", "Apr", "May", "Jun", "Jul", "Aug", "Sep", "Oct", "Nov", "Dec",
]

table example(interval: Interval) -> Str? {
  :weekly          => "Like every Friday"
  :every_two_weeks => "Like every other Friday"
  :twice_a_month   => "Like the 1st and the 15th"
  else             => none
}

// What's paid, and what one payment of it is called.
pub table Flow | each_one: Str {
  income       | "payday"
  cost         | "payment"
}

// Whose income or cost an open form is for, and which one if it isn't new.
pub data Entry<T> { person: Id, edited: T? }

pub data Payment { amount: Amount, interval: Interval }

pub data Minimum { amount: Usd, reason: Text }

// Its children are the fields that come before the amount, and `has_changes` and `problem` are
// about those. `breakdown` is drawn below an amount that can be saved.
pub view PaymentForm(
  flow: Flow,
  name: Str,
  amount_label: Str,
  edited: Payment?,
  has_changes: Bool,
  problem: Str? = none,
  minimum: Minimum? = none,
  breakdown: view(Amount) = view(_) {},
  on.save: Payment,
  on.close,
  children: view(),
) {
  var typed = edited.map(it => "{it.amount}") else ""
  var interval = edited?.interval
  var as_opened = (@typed, @interval)
  var has_tried = false
  live as_read = read_amount(@typed)
  live refusal = if minimum is some(least) and @as_read is some(paid) and paid < least.amount {
    some("{least.reason} Enter at least {dollars(least.amount)}.")
  } else {
    none
  }

  live amount = if @refusal is none { @as_read } else { none }

  fn submit() {
    @has_tried = true
    if @amount is none { Window.focus("amount") }
    if problem is none and @amount is some(amount) and @interval is some(interval) {
      on.save(Payment { amount, interval })
    }
  }

  // A click outside does nothing, so that a slip of the thumb doesn't lose a half-filled form.
  <dialog.AlertDialog class="payment-form" aria-label="{name}’s {flow.name}" on.close={on.close()}>
    <form on.submit={submit()}>
      <h2>"{name}’s {flow.name}"</h2>
      children()
      if @has_tried and problem is some(sentence) { <p class="danger" role="alert">{sentence}</p> }
      <label>
        {amount_label}
        <input id="amount" inputmode="decimal" autocomplete="off" value={edit @typed}/>
      </label>
      if @amount is some(amount) {
        breakdown(amount)
      } else if @has_tried {
        <p class="danger" role="alert">
          {@refusal else "Enter an amount such as 850 or 1,250.50."}
        </p>
      }
      <Question asks="How often is it paid?">
        for each in Interval.all {
          <Choice
            type="radio"
            name="interval"
            aria-label={each.label}
            aria-description={example(each)}
            checked={@interval == each}
            on.change={@interval = each}
          >
            {each.label}
            if example(each) is some(hint) { <small>{hint}</small> }
          </Choice>
        }
      </Question>
      if @interval is some(interval) {
        <Paydays flow={flow} interval={interval} amount={@amount}/>
      } else if @has_tried {
        <p class="danger" role="alert">"Choose how often it’s paid."</p>
      }
      <footer>
        <button type="button" class="ghost" on.click={on.close()}>"Cancel"</button>
        <button class="primary">"Save {flow.name}"</button>
      </footer>
    </form>
  </dialog.AlertDialog>
  <HoldOn what={flow.name} is_unsaved={has_changes or (@typed, @interval) != @as_opened}/>
}

// A year of paydays as stacks of coins, which shows how the intervals differ.
view Paydays(flow: Flow, interval: Interval, amount: Amount?) {
  <div class="paydays">
    <div class="year" aria-hidden="true">
      for month, count in pay.paydays_by_month(interval) key month {
        <div>
          <small>{months[month]}</small>
          for coin in 0..count { <span class="coin"></span> }
        </div>
      }
    </div>
    if interval == :every_two_weeks {
      <p>"Two months a year have a third {flow.each_one}, so this is more than twice a month."</p>
    }
    if amount is some(paid) {
      <output>
        if working(flow, paid, interval) is some(arithmetic) { "{arithmetic} = " }
        "{dollars(pay.per_month(paid, interval))} a month"
      </output>
    }
  </div>
}

pub view PaymentRow(
  flow: Flow,
  title: Str,
  amount: Amount,
  interval: Interval,
  remark: Str = "",
  on.correct,
  on.remove,
) {
  paid = working(flow, amount, interval) else dollars(amount)

  <div class="payment">
    <div class="what">
      <strong>{title}</strong>
      <small>"{interval.label}: {paid}{remark}"</small>
    </div>
    <div class="monthly">
      <strong>{dollars(pay.per_month(amount, interval))}</strong><small>"a month"</small>
    </div>
    <button class="ghost icon" aria-label="Edit {title}" on.click={on.correct()}>
      <Icon name={icons.pencil}/>
    </button>
    <button class="ghost icon" aria-label="Remove {title}" on.click={on.remove()}>
      <Icon name={icons.trash}/>
    </button>
  </div>
}

pub view AddButton(flow: Flow, name: Str, on.add) {
  <button class="add" aria-label="Add {flow.name} for {name}" on.click={on.add()}>
    <Icon name={icons.plus}/>"Add {flow.name}"
  </button>
}

pub view Total(label: Str, monthly: Usd) {
  <p class="total">{label}<output>{dollars(monthly)}</output></p>
}

// The arithmetic behind a monthly figure. Monthly pay needs none.
fn working(flow: Flow, amount: Amount, interval: Interval) -> Text? {
  if interval == :monthly { return none }
  "{dollars(amount)} × {interval.paydays_a_year.with_noun(flow.each_one, "{flow.each_one}s")} ÷ 12"
}
