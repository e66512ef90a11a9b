// The dialog in which one income is entered or corrected.
import unicode
import ../rules/pay { Income, Source }
import ../state
import ./payment { Payment, PaymentForm }

pub view IncomeForm(name: Str, edited: read Income?, on.save: Income, on.close) {
  var id = edited?.id else state.new_id()
  var source = edited?.source else Source.job
  var payer = edited?.payer else ""
  var as_opened = (@source, @payer)

  fn save(paid: Payment) {
    Payment { amount, interval } = paid
    on.save(Income { id: @id, source: @source, payer: unicode.trim(@payer), amount, interval })
  }

  <PaymentForm
    flow={:income}
    name={name}
    amount_label={amount_label(@source)}
    edited={edited.map(it => Payment { amount: it.amount, interval: it.interval })}
    has_changes={(@source, @payer) != @as_opened}
    on.save={save(value)}
    on.close={on.close()}
  >
    <div class="field-pair">
      <label>
        "Kind of income"
        <select value={edit @source}>
          for each in Source.all { <option value={each.name}>{each.label}</option> }
        </select>
      </label>
      <div>
        <label>
          "Who pays it (optional)"
          <input autocomplete="off" aria-describedby="payer-hint" value={edit @payer}/>
        </label>
        <small id="payer-hint" class="muted">"This is printed as you type it."</small>
      </div>
    </div>
  </PaymentForm>
}

table amount_label(source: Source) -> Str {
  :own_business => "Dollars each time, after business costs"
  else          => "Dollars in one payment, before taxes"
}
