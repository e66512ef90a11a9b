import test_tabs { BrowserTab, css, open_blank_tab, open_tab }
import ../helpers { cells, choose, correct_age, open_with, printed_totals, proofs }
import ../rules/costs { Cost }
import ../rules/example
import ../rules/gaps { Step }
import ../rules/pay { Income }
import ../rules/person { Person }
import ../rules/samples { home, job, nights }

with test_tabs

fn sheets(tab: BrowserTab) -> Text { tab.texts(css(".sheet")).join("\n") }

fn kept_about(names: Str) -> Text {
  "Your answers about {names} aren’t on these sheets. They stay in this browser, in case things change."
}

const payer_field = "Who pays it (optional)"

// What a screen reader says of a field after its label.
fn hint_of(tab: BrowserTab, field: Str) -> Text? {
  tab.texts(css("#{try tab.attribute(field, "aria-describedby")}")).join("")
}

test "the sheets have the household, its income, its costs and its proofs" {
  tab = open_with(example.draft(), :application)
  expect tab.texts(css(".facts dd")) == ["Dana Okafor", "48 Alder Street, Millbrook", "555-0142"]
  expect tab.is_visible("Household of 5")
  expect cells(tab, "Members", 1)
    == ["Dana Okafor", "Ruth Okafor", "Luis Ortega", "Nia Okafor", "Leo Okafor"]
  expect cells(tab, "Members", 2) == ["41", "68", "43", "19", "9"]
  expect cells(tab, "Members", 3)[1] == "Parent or stepparent"
  expect cells(tab, "Members", 4)[1] == "Ruth buys food with Dana."
  expect cells(tab, "Income", 1) == ["Dana Okafor", "Ruth Okafor", "Luis Ortega", "Nia Okafor"]
  expect cells(tab, "Income", 2)
    == ["Job (Millbrook Clinic)", "Pension", "Job (Harbor Bakery)", "No income"]
  expect cells(tab, "Income", 3)
    == ["$900.00 every two weeks", "$640.00 once a month", "$900.00 twice a month"]
  expect cells(tab, "Income", 4) == ["$1,950.00", "$640.00", "$1,800.00", "$0.00"]
  expect cells(tab, "Costs", 1) == ["Dana Okafor", "Luis Ortega"]
  expect cells(tab, "Costs", 2) == ["Rent or mortgage", "Child care"]
  expect cells(tab, "Costs", 3) == ["Leo Okafor"]
  expect cells(tab, "Costs", 4) == ["$1,800.00 once a month", "$60.00 every week"]
  expect cells(tab, "Costs", 5) == ["$1,800.00", "$260.00"]
  expect printed_totals(tab) == ["$4,390.00", "$2,060.00"]
  expect tab.is_visible("8 things to bring") and not tab.is_visible("No costs claimed")
  expect proofs(tab) == [
    "Photo ID for Dana Okafor",
    "Proof of your address",
    "Job (Millbrook Clinic) for Dana Okafor",
    "Pension for Ruth Okafor",
    "Job (Harbor Bakery) for Luis Ortega",
    "Proof that Leo Okafor lives here",
    "Rent or mortgage, paid by Dana Okafor",
    "Child care for Leo Okafor, paid by Luis Ortega",
  ]
}

test "a draft that was saved before there were costs opens with none" {
  tab = open_blank_tab()
  tab.store(
    :local,
    "draft",
    `{"people":[{"id":1,"name":"Ann","age":30,"has_no_income":true}],"applicant_id":1}`,
  )
  tab.visit("/?step=application")
  expect tab.is_visible("No costs claimed") and tab.is_visible("2 things to bring")
  expect printed_totals(tab) == ["$0.00"] and tab.count(css(".alert")) == 0
}

test "someone's income waits in the draft, and is on the sheets only while they count" {
  tab = open_with(example.draft(), :application)
  before = sheets(tab)
  for word in ["Marcus", "Priya", "Sofia", "Northside", "710", "$500", "$40.00"] {
    expect not before.contains(word)
  }

  expect tab.texts(css(".footnote p")) == [kept_about("Marcus, Priya and Sofia")]

  tab.click("Meals")
  choose(tab, "Marcus Okafor", "With you, Ruth and Luis")
  choose(tab, "Priya Shah", "On their own")
  tab.click("Application")
  expect sheets(tab) == ""
  tab.click("Does Priya have any income?")
  tab.click("Priya has no income")
  tab.click("Application")
  expect sheets(tab).contains("Northside")
  expect printed_totals(tab) == ["$7,466.67", "$2,560.00"]

  tab.click("Meals")
  choose(tab, "Marcus Okafor", "With Priya, but not you")
  tab.click("Application")
  expect sheets(tab) == before
  expect tab.stored(:local, "draft")?.contains("Northside") == true
}

test "an outsider's name that's typed as who pays is printed, and the page doesn't deny it" {
  var draft = home([("Ann Lee", 30), ("Bo Lee", 31)])
  draft.relate(1, :housemate, 0)
  draft.shop_alone(1)
  tab = open_with(draft, :income)
  tab.click("Add income for Ann")
  tab.type("Kind of income", "Other income")
  tab.type(payer_field, "Bo Lee")
  hint = hint_of(tab, payer_field)
  tab.type(css("#amount"), "200")
  tab.click("Once a month")
  tab.click("Save income")
  tab.click("Application")
  expect tab.texts(css(".sheet")).map(it => it.contains("Other income (Bo Lee)")) == [true, true]
  expect tab.texts(css(".footnote p")) == [kept_about("Bo")]
  expect hint == "This is printed as you type it."
}

// Each field whose words are printed: its step, what opens its form, and the field.
const printed_fields: List<(Step, Text, Text)> = [
  (:people, "Edit Dana Okafor", "Your full name"),
  (:income, "Edit Pension", payer_field),
  (:application, "Home address", "Home address"),
  (:application, "Phone (optional)", "Phone (optional)"),
]

test "wherever an outsider's name is typed, it's printed, and the page speaks only of their answers" {
  set_time_limit(120s)
  (step, opener, field) = printed_fields[each(0..printed_fields.size)]
  words = each("c/o Marcus Okafor", "Sofia’s aunt")
  tab = open_with(example.draft(), step)
  tab.click(opener)
  tab.type(field, words)
  tab.press("enter")
  tab.click("Application")
  expect sheets(tab).contains(words)
  expect tab.texts(css(".footnote p")) == [kept_about("Marcus, Priya and Sofia")]
  for answer in ["Priya", "Northside", "710"] { expect not sheets(tab).contains(answer) }
}

test "a child's answers outlast a spell at another home, and a reload" {
  var draft = example.draft()
  draft.update(5, leo => {
    (leo.age, leo.is_in_school) = (17, false)
    leo.save_income(job(9, 30, interval: :weekly, payer: "Kiosk"))
  })

  tab = open_with(draft, :application)
  before = sheets(tab)
  expect before.contains("Kiosk")
  tab.click("Nights")
  choose(tab, "Leo Okafor", "Weekends")
  tab.reload()
  tab.click("Application")
  expect tab.is_visible("Household of 4")
  expect not sheets(tab).contains("Leo") and not sheets(tab).contains("Kiosk")
  tab.click("Nights")
  choose(tab, "Leo Okafor", "School nights")
  tab.click("Application")
  expect sheets(tab) == before
}

test "a grown child's answers outlast an age that was mistyped" {
  tab = open_with(example.draft(), :application)
  before = sheets(tab)
  for (age, heading) in [("29", "Household of 4"), ("19", "Household of 5")] {
    correct_age(tab, "Nia Okafor", age)
    tab.click("Application")
    expect tab.is_visible(heading)
  }

  expect sheets(tab) == before
}

test "the printout has the sheets, and none of the names that the screen shows beside them" {
  set_time_limit(120s)
  tab = open_with(example.draft(), :application)
  expect tab.screen().contains("Marcus")
  tab.set_printing(true)
  expect tab.is_visible("Household of 5") and tab.is_visible("8 things to bring")
  for name in ["Marcus", "Priya", "Sofia"] { expect not tab.screen().contains(name) }
}

test "printing needs an address" {
  tab = open_with(example.draft(), :application)
  tab.type("Home address", " ")
  tab.click("Print or save as PDF")
  expect tab.is_visible("Enter your address before you print.") and tab.is_focused("Home address")
  tab.type("Home address", "1 Elm Road")
  tab.type("Phone (optional)", "")
  expect tab.texts(css(".facts dd")) == ["Dana Okafor", "1 Elm Road", "Not given"]
}

test "an address that's cleared stays cleared after a reload" {
  tab = open_tab("/")
  tab.click("Try it with this family")
  tab.click("Application")
  tab.type("Home address", "")
  tab.reload()
  expect tab.texts(css(".facts dd")) == ["Dana Okafor", "Not given", "555-0142"]
}

test "a very large household is on the sheet in full" {
  var draft = example.draft()
  for id in 100..140 {
    draft.add(Person { id, name: "Cousin{id}", age: 30, basket: 0 })
    draft.relate(id, :relative, 1)
    draft.update(id, it => it.save_income(job(id, 1)))
    draft.save_cost(Cost { id, payer: id, kind: :utilities, amount: 1, interval: :monthly })
  }

  for child in [4, 5] {
    draft.rule_out_parents(child, draft.people.map(person => person.id))
  }

  tab = open_with(draft, :application)
  expect cells(tab, "Members", 1).size == 45 and cells(tab, "Income", 1).size == 44
  expect cells(tab, "Costs", 1).size == 42
}

test "a housemate's row of no income comes and goes with them, and isn't asked for again" {
  var draft = home([("Ann", 70), ("Bo", 66)])
  draft.relate(1, :housemate, 0)
  draft.shop_with(1, 0)

  // The income has the same id as Bo, and their rows mustn't be taken for one.
  check = Income { id: 1, source: :social_security, payer: "", amount: 1000, interval: :monthly }
  draft.update(0, ann => ann.save_income(check))
  tab = open_with(draft, :income)
  tab.click("Bo has no income")
  expect not tab.screen().contains("÷ 12")
  tab.click("Application")
  expect cells(tab, "Income", 1) == ["Ann", "Bo"]
  expect cells(tab, "Income", 2) == ["Social Security", "No income"]
  expect printed_totals(tab) == ["$1,000.00"] and tab.is_visible("3 things to bring")
  for (answer, names) in [("On their own", "Ann"), ("With you", "Ann Bo")] {
    tab.click("Meals")
    choose(tab, "Bo", answer)
    tab.click("Application")
    expect cells(tab, "Income", 1).join(" ") == names
  }
}

test "a teenager has a row of no income only while they're out of school" {
  var draft = home([("Ann", 40), ("Jo", 17)])
  draft.relate(1, :child, 0)
  draft.update(1, jo => (jo.nights, jo.is_in_school) = (nights(14), false))
  tab = open_with(draft, :income)
  for name in ["Ann", "Jo"] { tab.click("{name} has no income") }
  tab.click("Application")
  expect cells(tab, "Income", 1) == ["Ann", "Jo"]
  expect cells(tab, "Income", 2) == ["No income", "No income"]
  expect printed_totals(tab) == ["$0.00"] and tab.is_visible("2 things to bring")
  tab.visit("/?step=income")
  choose(tab, "Jo", "Yes")
  tab.click("Application")
  expect cells(tab, "Income", 1) == ["Ann"] and tab.is_visible("3 things to bring")
}
