// Who buys food together. Adults who do have the same basket.
part of draft

pub fn Draft.shop_alone(edit self, id: Id) {
  claim every person in @people {
    if person.id == id { person.shops_alone and person.basket is none }
  }

  @update(id, person => (person.basket, person.shops_alone) = (none, true))
}

// Moves a person to `other`'s basket, which answers the question for `other` too while they stay.
pub fn Draft.shop_with(edit self, id: Id, other: Id) {
  claim if id != other and @find(id) is some(mover) and @find(other) is some(joined) {
    mover.basket is not none and mover.basket == joined.basket and not mover.shops_alone
  }

  // Naming someone they already buy food with moves nobody.
  claim if (old self).find(id)?.basket is some(shared)
      and (old self).find(other)?.basket == shared {
    every at, was in old @people { @people[at].basket == was.basket }
  }

  if id == other or not @has(id) or not @has(other) { return }
  basket = @find(other)?.basket else @unused_basket()
  @update(other, person => person.basket = basket)
  @update(id, person => (person.basket, person.shops_alone) = (basket, false))
}

fn Draft.unused_basket(self) -> Int {
  claim every person in @people { person.basket != result }

  var unused = 0
  while @people.any(person => person.basket == unused) { unused += 1 }
  unused
}
