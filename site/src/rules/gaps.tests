import ./example
import ./samples { Event, Stage, generated, home, nights }

fn asked(take draft: Draft) -> List<Text> {
  draft.address = "1 Elm Road"
  gaps(draft).map(gap => gap.question)
}

test "the example has every answer, and needs its address" {
  var draft = example.draft()
  expect gaps(draft).is_empty()
  draft.address = " "
  expect gaps(draft).map(gap => gap.step) == [:application]
}

test "an adult has to apply" {
  expect asked(Draft()) == ["Who is applying?"]
  expect asked(home([("Ann", 17)])) == ["Are you 18 or older?"]
}

test "someone who lives alone is only asked about income" {
  expect asked(home([("Ann", 18)])) == ["Does Ann have any income?"]
}

test "income is asked for last, and only from the applicant's household" {
  var draft = home([("Ann", 40), ("Bo", 30)])
  expect asked(draft) == ["How is Bo related to you?", "Who does Bo buy food with?"]
  draft.relate(1, :sibling, 0)
  draft.shop_alone(1)
  expect asked(draft) == ["Does Ann have any income?"]
  draft.shop_with(1, 0)
  expect asked(draft) == ["Does Ann have any income?", "Does Bo have any income?"]
}

test "nothing more is asked about a child who counts at another home" {
  var draft = home([("Ann", 40), ("Cy", 16)])
  expect asked(draft)
    == ["Which nights does Cy sleep here?", "How is Cy related to you?", "Who looks after Cy?"]
  draft.update(1, child => child.nights = nights(7))
  expect asked(draft)[0] == "Does Cy’s school or doctor have this address?"
  draft.update(1, child => child.is_registered_here = false)
  expect asked(draft) == ["Does Ann have any income?"]
}

test "a 16-year-old is asked about income only after leaving school" {
  var draft = home([("Ann", 40), ("Cy", 16)])
  draft.update(0, ann => ann.has_no_income = true)
  draft.update(1, child => child.nights = nights(14))
  draft.relate(1, :child, 0)
  expect asked(draft) == ["Is Cy in school?"]
  draft.update(1, child => child.is_in_school = true)
  expect asked(draft).is_empty()
  draft.update(1, child => child.is_in_school = false)
  expect asked(draft) == ["Does Cy have any income?"]
}

test "a relationship given the wrong way round is asked about once" {
  var draft = home([("Ann", 20), ("Bo", 50)])
  draft.shop_alone(1)
  draft.relate(1, :child, 0)
  expect asked(draft) == ["Is Bo, 50, really the child or stepchild of Ann, 20?"]
}

test "an adult with nobody to buy food with is asked, unless they last said that they shop alone" (
  stages: [Stage; 6],
  events: List<Event>,
) {
  var said_alone = [false; 6]
  for at, event in events {
    draft = generated(stages, events[..at + 1])
    match event {
      :shops_alone(who) => said_alone[who] = draft.has(who)
      :shops_with(who, other) if who != other and draft.has(other) => said_alone[who] = false
      :leaves(who) => said_alone[who] = false
      else => {}
    }

    applicant = draft.people[0]
    adults = draft.people.filter(person => person.age >= 18)
    for adult in adults.filter(it => it != applicant) {
      has_company = adult.basket is not none and adults.count(it => it.basket == adult.basket) > 1
      is_asked = gaps_about(draft, adult, applicant).any(gap => gap.step == :meals)
      expect (adult.id, is_asked) == (adult.id, not has_company and not said_alone[adult.id])
    }
  }
}
