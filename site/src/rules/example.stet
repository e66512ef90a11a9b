// A made-up home that shows off the rules, for someone who wants to look before they type.
import ./costs { Cost }
import ./draft { Draft }
import ./pay { Income }
import ./person { Person, fortnight_of }

const dana = 1
const luis = 2
const ruth = 3
const nia = 4
const leo = 5
const sofia = 6
const marcus = 7
const priya = 8

const school_nights = fortnight_of([0, 1, 2, 3, 6, 7, 8, 9, 10, 13])

pub fn draft() -> Draft {
  var home = Draft()
  (home.address, home.phone) = ("48 Alder Street, Millbrook", "555-0142")
  home.add(Person { id: dana, name: "Dana Okafor", age: 41, basket: 0 })
  home.add(Person { id: luis, name: "Luis Ortega", age: 43, basket: 0 })
  home.add(Person { id: ruth, name: "Ruth Okafor", age: 68, basket: 0 })
  home.add(Person { id: nia, name: "Nia Okafor", age: 19, shops_alone: true, has_no_income: true })
  home.add(Person { id: leo, name: "Leo Okafor", age: 9, nights: school_nights })

  home.add(Person { id: sofia, name: "Sofia Ortega", age: 7, nights: fortnight_of([4, 5, 11, 12]) })
  home.add(Person { id: marcus, name: "Marcus Okafor", age: 34, basket: 2 })
  home.add(Person { id: priya, name: "Priya Shah", age: 31, basket: 2 })
  add_relationships(edit home)
  add_incomes(edit home)
  add_costs(edit home)
  home
}

fn add_relationships(edit home: Draft) {
  home.relate(luis, :partner, dana)
  home.relate(ruth, :parent, dana)
  home.relate(nia, :child, dana)
  home.relate(leo, :child, dana)
  home.relate(sofia, :child, dana)
  home.relate(sofia, :child, luis)
  home.relate(marcus, :sibling, dana)
  home.relate(priya, :housemate, dana)
  home.relate(priya, :partner, marcus)
  home.rule_out_parents(nia, [ruth, luis, marcus, priya])
  home.rule_out_parents(leo, [ruth, luis, marcus, priya, nia])
}

// Dana and Luis get the same amount at the two intervals that are most often confused.
fn add_incomes(edit home: Draft) {
  incomes = [
    (
      dana,
      Income {
        id: 1,
        source: :job,
        payer: "Millbrook Clinic",
        amount: 900,
        interval: :every_two_weeks,
      },
    ),
    (
      luis,
      Income { id: 2, source: :job, payer: "Harbor Bakery", amount: 900, interval: :twice_a_month },
    ),
    (ruth, Income { id: 3, source: :pension, payer: "", amount: 640, interval: :monthly }),
    (
      marcus,
      Income { id: 4, source: :job, payer: "Northside Garage", amount: 710, interval: :weekly },
    ),
  ]

  for (id, income) in incomes { home.update(id, person => person.save_income(income)) }
}

// Marcus's rent and Sofia's care don't count, until an answer brings them into the household.
fn add_costs(edit home: Draft) {
  rent = Cost { id: 1, payer: dana, kind: :rent, amount: 1800, interval: :monthly }
  care = Cost { id: 3, payer: luis, kind: :child_care, child: leo, amount: 60, interval: :weekly }
  home.save_cost(rent)
  home.save_cost(Cost { ..rent, id: 2, payer: marcus, amount: 500 })
  home.save_cost(care)
  home.save_cost(Cost { ..care, id: 4, child: sofia, amount: 40 })
}

pub data WhatIf {
  marcus_shares: Bool = false,
  nia_is_older: Bool = false,
  sofia_stays: Bool = false,
}

pub fn supposing(what_if: WhatIf) -> Draft {
  var home = draft()
  if what_if.marcus_shares { home.update(marcus, it => it.basket = 0) }
  if what_if.nia_is_older { home.update(nia, it => it.age = 22) }
  if what_if.sofia_stays { home.update(sofia, it => it.nights = school_nights) }
  home
}
