import random
import ./costs { Whole }
import ./gaps { gaps }
import ./pay { Amount }
import ./samples { CostId, Event, Stage, Who, care, first_share_id, generated, home, rent, share }

// The same answers, with the people and the costs in another order.
pub fn shuffled(take draft: Draft, seed: u32) -> Draft {
  var rng = random.new(seed)
  rng.shuffle(edit draft.people)
  rng.shuffle(edit draft.costs)
  draft
}

test "the applicant is shown first, and then the oldest" {
  draft = home([("Ann", 30), ("Cy", 5), ("Dot", 70), ("Bo", 5)])
  expect draft.in_order().map(person => person.name) == ["Ann", "Dot", "Bo", "Cy"]
}

test "a relationship reads both ways, and a later answer replaces it" {
  var draft = home([("Ann", 60), ("Bo", 5)])
  draft.relate(1, :child, 0)
  expect draft.kin(0, 1) == :parent
  draft.relate(0, :grandparent, 1)
  expect draft.kin(1, 0) == :grandchild
  draft.unrelate(1, 0)
  expect draft.relationships.size == 0
}

test "nobody has two partners" {
  var draft = home([("Ann", 30), ("Bo", 30), ("Cy", 30)])
  draft.relate(0, :partner, 1)
  draft.relate(2, :partner, 1)
  expect draft.kin(0, 1) == :partner and draft.kin(1, 2) is none
  draft.make_single(1)
  draft.relate(2, :partner, 1)
  expect draft.kin(0, 1) is none and draft.kin(1, 0) is none
  expect draft.kin(1, 2) == :partner
}

test "removing someone removes the answers that name them, but the applicant stays" {
  var draft = home([("Ann", 30), ("Bo", 30), ("Cy", 3)])
  draft.relate(1, :sibling, 0)
  draft.update(2, child => child.caregiver = 1)
  draft.remove(1)
  draft.remove(0)
  expect draft.people.map(person => person.name) == ["Ann", "Cy"]
  expect draft.relationships.size == 0 and draft.people[1].caregiver is none
}

test "leaving a basket leaves the others in it" {
  var draft = home([("Ann", 30), ("Bo", 30), ("Cy", 30)])
  draft.shop_with(1, 0)
  draft.shop_with(2, 1)
  draft.shop_alone(0)
  expect draft.people.map(person => person.basket) == [none, 0, 0]
}

test "an adult who's left in a basket with only a child is asked again" {
  var draft = home([("Ann", 30), ("Bo", 30), ("Cy", 30), ("Dot", 18)])
  draft.shop_with(2, 1)
  draft.shop_with(3, 1)
  draft.update(3, dot => dot.age = 17)
  draft.shop_with(2, 0)
  expect gaps(draft).filter(it => it.step == :meals).map(it => it.question)
    == ["Who does Bo buy food with?"]
}

test "an answer about someone whom another tab has removed changes nothing" {
  var draft = home([("Ann", 30), ("Bo", 30), ("Cy", 30)])
  draft.relate(1, :partner, 0)
  draft.remove(2)
  before = copy draft
  draft.relate(2, :partner, 0)
  draft.relate(1, :partner, 2)
  draft.shop_with(2, 1)
  draft.shop_with(1, 2)
  expect draft == before
}

test "adding someone twice, or changing an id, lists nobody twice" {
  var draft = home([("Ann", 30), ("Bo", 30)])
  draft.add(Person { id: 1, name: "Bo again", age: 30 })
  draft.update(1, bo => bo.id = 0)
  expect draft == home([("Ann", 30), ("Bo", 30)])
}

test "saving a cost again replaces it, and removing one leaves the rest" {
  var draft = home([("Ann", 30)])
  for cost in [rent(1, 0, 500), rent(2, 0, 600), rent(1, 0, 700)] { draft.save_cost(cost) }
  expect draft.costs == [rent(1, 0, 700), rent(2, 0, 600)]
  draft.remove_bill(1)
  expect draft.costs == [rent(2, 0, 600)]
}

test "removing the payer or the child erases a cost, which can't then be saved again" {
  var draft = home([("Ann", 30), ("Bo", 30), ("Cy", 3)])
  for cost in [rent(1, 0, 500), care(2, 1, 2, 100)] { draft.save_cost(cost) }
  draft.remove(0)
  expect draft.costs.size == 2
  draft.remove(each(1, 2))
  expect draft.costs == [rent(1, 0, 500)]
  draft.save_cost(care(2, 1, 2, 100))
  expect draft.costs == [rent(1, 0, 500)]
}

const lease = Whole { bill_id: 2, amount: 900 }
const halves = bills.find([share(10, 0, 450, lease), share(11, 1, 450, lease)], 2)

test "a bill's shares take its place, give way to it again, and are removed together" {
  var draft = home([("Ann", 30), ("Bo", 30)])
  for cost in [rent(1, 0, 500), rent(2, 0, 900), rent(3, 1, 700)] { draft.save_cost(cost) }
  before = copy draft
  draft.save_bill(halves)
  expect draft.costs == [rent(1, 0, 500)] + halves.parts + [rent(3, 1, 700)]
  expect draft.bill(2) == halves and json.try_decode<Draft>(json.encode(draft)) == draft
  draft.save_cost(rent(2, 0, 900))
  expect draft == before
  draft.save_bill(halves)
  draft.remove_bill(2)
  expect draft.costs == [rent(1, 0, 500), rent(3, 1, 700)]
}

test "removing a person erases just their share, which can't then be saved again" {
  var draft = home([("Ann", 30), ("Bo", 30)])
  draft.save_bill(halves)
  draft.remove(1)
  expect draft.costs == halves.parts[..1]
  draft.remove_bill(2)
  draft.save_bill(halves)
  expect draft.costs == halves.parts[..1]
}

test "splitting, restoring or removing a bill leaves every other cost as it was" (
  stages: [Stage; 6],
  events: List<Event>,
  id: CostId,
  payer: Who,
  amount: Amount,
) {
  var draft = generated(stages, events)
  others = copy draft.costs.filter(cost => cost.bill_id() != id)
  bill = bills.split(rent(id, payer, amount), draft, first_share_id(id)) else return
  for _ in 0..2 {
    draft.save_bill(bill)
    expect draft.costs.filter(cost => cost.bill_id() != id) == others
    expect draft.bill(id).parts.sum(part => part.amount.units) == amount.units
    draft.remove_bill(id)
    expect draft.costs == others
  }
}

test "a share never takes the place of another bill's cost that has its id" {
  var draft = home([("Ann", 30), ("Bo", 30)])
  draft.save_cost(rent(11, 0, 500))
  draft.save_bill(halves)
  expect draft.costs == [rent(11, 0, 500)]
}

test "a cost that was saved before bills were split is read as nobody's share" {
  draft = json.decode<Draft>("""
    \{"applicant_id":0,"people":[\{"id":0,"name":"Ann","age":50}],"costs":[
    \{"id":7,"payer":0,"kind":"rent","amount":500.00,"interval":"monthly"}]}
    """)
  expect draft.costs == [rent(7, 0, 500)]
}

test "a draft in the first saved layout is still read" {
  saved = """
    \{"people":[\{"id":0,"name":"Ann","age":50},\{"id":1,"name":"Bo","age":5}],
    "applicant_id":0,"relationships":[[[1,0],"child"],[[0,1],"parent"]]}
    """
  var draft = home([("Ann", 50), ("Bo", 5)])
  draft.relate(1, :child, 0)
  expect json.try_decode<Draft>(saved) == draft
}

test "a draft that didn't record who shops alone keeps its baskets, and asks whoever is alone" {
  draft = json.decode<Draft>("""
    \{"applicant_id":0,"people":[\{"id":0,"name":"Ann","age":50,"basket":0},
    \{"id":1,"name":"Bo","age":50,"basket":0},\{"id":2,"name":"Cy","age":50,"basket":1}]}
    """)
  expect gaps(draft).filter(it => it.step == :meals).map(it => it.question)
    == ["Who does Cy buy food with?"]
}

test "a saved draft that contradicts itself isn't read" {
  var draft = home([("Ann", 50), ("Bo", 50), ("Cy", 20), ("Dot", 50)])
  draft.relate(1, :partner, 0)
  draft.relate(2, :child, 0)
  draft.relate(3, :sibling, 0)
  saved = json.encode(draft)
  expect json.try_decode<Draft>(saved) == draft
  expect json.try_decode<Draft>(saved.replace(`"id":3`, `"id":1`)) is none
  expect json.try_decode<Draft>(saved.replace(`"parent"`, `"child"`)) is none
  expect json.try_decode<Draft>(saved.replace(`"sibling"`, `"partner"`)) is none
}

test "a saved cost isn't read if it's repeated, names a stranger, or has the wrong kind for its child" {
  var draft = home([("Ann", 50), ("Bo", 5)])
  for cost in [rent(7, 0, 500), care(8, 0, 1, 100)] { draft.save_cost(cost) }
  saved = json.encode(draft)
  expect json.try_decode<Draft>(saved) == draft
  for (good, bad) in [
    (`"id":8`, `"id":7`), (`"payer":0`, `"payer":2`), (`"child":1`, `"child":2`),
    (`"rent"`, `"child_care"`), (`"child_care"`, `"rent"`),
  ] {
    expect json.try_decode<Draft>(saved.replace(good, bad)) is none
  }
}

test "a draft reads back as it was saved" (people: List<Person>, address: Text, phone: Text) {
  var draft = Draft { address, phone }
  for person in people { draft.add(person) }
  expect json.try_decode<Draft>(json.encode(draft)) == draft
}

test "a draft with relationships reads back too" (stages: [Stage; 6], events: List<Event>) {
  draft = generated(stages, events)
  expect json.try_decode<Draft>(json.encode(draft)) == draft
}
