import ./draft { Draft }
import ./kin { Kin }
import ./pay { Income }
import ./person { Age, Fortnight, Person }

// The first `count` nights of the two weeks.
pub fn nights(count: Int) -> Fortnight {
  var fortnight = [false; 14]
  for night in 0..count { fortnight[night] = true }
  fortnight
}

// A draft whose people have the ids 0, 1, 2 and so on. The first of them is applying.
pub fn home(people: [(Str, Age)]) -> Draft {
  var draft = Draft()
  for id, (name, age) in people { draft.add(Person { id, name, age }) }
  draft
}

// Generated drafts have few people and few ages, so that answers often meet at the rules' edges.
pub type Who = Int where 0 <= it <= 5
pub type NightCount = Int where 6 <= it <= 8

pub table Stage | age: Age {
  infant        | 1
  sixteen       | 16
  seventeen     | 17
  eighteen      | 18
  twenty_one    | 21
  twenty_two    | 22
  older         | 50
}

pub type Answer =
  | related(Who, Kin, Who)
  | parent(Who, Who)
  | cared_for(Who, Who)
  | shops_with(Who, Who)
  | shops_alone(Who)
  | stays(Who, NightCount, Bool)
  | studies(Who, Bool)
  | earns(Who, Income)

pub fn generated(stages: [Stage; 6], answers: [Answer]) -> Draft {
  var draft = Draft()
  for id, stage in stages { draft.add(Person { id, name: "Person{id}", age: stage.age }) }
  for answer in answers {
    match answer {
      :related(a, kin, b) => draft.relate(a, kin, b)
      :parent(a, b) => draft.relate(a, :parent, b)
      :cared_for(a, b) => draft.update(a, person => person.caregiver = b)
      :shops_with(a, b) => draft.shop_with(a, b)
      :shops_alone(a) => draft.shop_alone(a)
      :stays(a, count, is_registered) => draft.update(a, person => {
        person.nights = nights(count)
        person.is_registered_here = is_registered
      })
      :studies(a, is_in_school) => draft.update(a, person => person.is_in_school = is_in_school)
      :earns(a, income) => draft.update(a, person => person.save_income(income))
    }
  }

  draft
}
