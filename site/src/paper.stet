// The sheets that are printed. These views are given the application and never the draft, so they
// have no way to show an answer that was left out.
import fields
import extra/data_table { Column }
import ./rules/application { Application, IncomeLine, Member }
import ./rules/costs { CostLine }
import ./rules/documents { Document }
import ./rules/pay { dollars }
import ./shares { as_a_share }
import ./words { paid_at }

pub view ApplicationSheet(application: Application) {
  <article class="sheet" aria-label="Application">
    <header>
      <small>"Common Table, a made-up program"</small>
      <h2>"Application for food assistance"</h2>
    </header>
    <dl class="facts">
      <Fact label="Applicant" value={application.applicant}/>
      <Fact label="Address" value={application.address}/>
      <Fact label="Phone" value={application.phone}/>
    </dl>
    <h3>"Household of {application.members.size}"</h3>
    <Members members={application.members}/>
    <h3>"Income before taxes"</h3>
    <Incomes lines={application.incomes}/>
    <p class="sum">"Total each month" <strong>{dollars(application.monthly_income())}</strong></p>
    <h3>"Costs"</h3>
    if application.costs.is_empty() {
      <p class="no-costs">"No costs claimed"</p>
    } else {
      <Costs lines={application.costs}/>
      <p class="sum">
        "Total each month" <strong>{dollars(costs.total(application.costs))}</strong>
      </p>
    }
    <p class="oath">
      "This lists everyone in my household and all of the income that counts. It is true, as far as I know."
    </p>
    <div class="signature"><span>"Signature"</span><span>"Date"</span></div>
  </article>
}

view Fact(label: Str, value: Str) {
  <div>
    <dt>{label}</dt>
    <dd>
      if value.is_empty() { "Not given" } else { {value} }
    </dd>
  </div>
}

// One endless page draws every row, whereas a table with no pages draws only the rows in view.
const every_row = data_table.Query { page_size: 0xffff_ffff }

fn column(field: Str, label: Str, numeric: Bool = false) -> Column {
  data_table.column(field, label, sortable: false, numeric: numeric, cell_class: "wrap")
}

data MemberRow { id: Int, name: Text, age: Text, relationship: Text, reason: Text }
MemberRow is fields.Fields

view Members(members: [Member]) {
  live rows = members.map(it => MemberRow {
    id: it.id,
    name: it.name,
    age: "{it.age}",
    relationship: it.relationship,
    reason: it.reason,
  })

  live columns = [
    column("name", "Name"), column("age", "Age"), column("relationship", "Relationship"),
    column("reason", "Why they count"),
  ]
  live table = data_table.table(@rows, row => "{row.id}", @columns, query: every_row)

  <data_table.Table table={@table} label="Members" class="members"/>
}

data IncomeRow { id: Text, name: Text, source: Text, paid: Text, monthly: Text }
IncomeRow is fields.Fields

view Incomes(lines: [IncomeLine]) {
  live rows = lines.map(line => IncomeRow {
    id: if line.income is some(income) { "income {income.id}" } else { "person {line.person_id}" },
    name: line.name,
    source: line.income?.title() else "No income",
    paid: line.income.map(it => paid_at(it.amount, it.interval)) else "",
    monthly: dollars(line.monthly()),
  })

  live columns = [
    column("name", "Name"),
    column("source", "Source"),
    column("paid", "Paid"),
    column("monthly", "Each month", numeric: true),
  ]
  live table = data_table.table(@rows, row => row.id, @columns, query: every_row)

  <data_table.Table table={@table} label="Income"/>
}

data CostRow { id: Int, payer: Text, kind: Text, child: Text, paid: Text, monthly: Text }
CostRow is fields.Fields

view Costs(lines: [CostLine]) {
  live rows = lines.map(line => CostRow {
    id: line.cost.id,
    payer: line.payer,
    kind: line.cost.kind.label,
    child: line.child else "",
    paid: paid_at(line.cost.amount, line.cost.interval) + as_a_share(line.cost),
    monthly: dollars(line.cost.monthly()),
  })

  live columns = [
    column("payer", "Paid by"),
    column("kind", "Kind"),
    column("child", "Child"),
    column("paid", "Payment"),
    column("monthly", "Each month", numeric: true),
  ]
  live table = data_table.table(@rows, row => "{row.id}", @columns, query: every_row)

  <data_table.Table table={@table} label="Costs"/>
}

pub view ProofsSheet(documents: [Document]) {
  <article class="sheet proofs" aria-label="Proofs to bring">
    <header>
      <small>"Copies or photos are fine"</small>
      <h2>"{documents.size} things to bring"</h2>
    </header>
    <ul>
      for at, document in documents key at {
        <li><div><strong>{document.title}</strong><small>{document.hint}</small></div></li>
      }
    </ul>
  </article>
}
