import ./draft { Draft }
import ./person { Age, Fortnight, Person }

// The first `count` nights of the two weeks.
pub fn nights(count: Int) -> Fortnight {
  var fortnight = [false; 14]
  for night in 0..count { fortnight[night] = true }
  fortnight
}

// A draft whose people have the ids 0, 1, 2 and so on. The first of them is applying.
pub fn home(people: [(Str, Age)]) -> Draft {
  var draft = Draft {}
  for id, (name, age) in people { draft.add(Person { id, name, age }) }
  draft
}
