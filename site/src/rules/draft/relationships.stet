// What people are to each other.
part of draft

// What `person` is to `other`.
pub fn Draft.kin(self, person: Id, other: Id) -> Kin? { @relationships.get((person, other)) }

// Whether neither of two people has anyone else for a partner.
pub fn Draft.are_free_to_pair(self, person: Id, other: Id) -> Bool {
  claim result == every id: Id {
    id == person or id == other or (@kin(person, id) != :partner and @kin(other, id) != :partner)
  }

  not @has_partner_besides(person, other) and not @has_partner_besides(other, person)
}

pub fn Draft.has_partner_besides(self, person: Id, other: Id) -> Bool {
  @relationships.any((pair, kin) => kin == :partner and pair.0 == person and pair.1 != other)
}

// Records that `person` is `other`'s kin. It does nothing if that would give either a second
// partner. Ticking a parent takes back the child's "Nobody else".
pub fn Draft.relate(edit self, person: Id, kin: Kin, other: Id) {
  spec is_allowed = kin != :partner or (old self).are_free_to_pair(person, other)
  claim if person != other and @has(person) and @has(other) and is_allowed {
    @kin(person, other) == kin
  } else {
    identical(self, old self)
  }

  claim @people.size == (old @people).size and every at, was in old @people {
    is_ticked = (kin == :parent and was.id == other and is_ticked_parent(self, person, other))
      or (kin == :child and was.id == person and is_ticked_parent(self, other, person))
    @people[at] == if is_ticked { Person { ..was, not_parents: [] } } else { was }
  }

  if person == other or not @has(person) or not @has(other) { return }
  if kin == :partner and not @are_free_to_pair(person, other) { return }

  @relationships[(person, other)] = kin
  @relationships[(other, person)] = kin.reversed()
  (parent, child) = if kin == :child { (other, person) } else { (person, other) }
  @take_back_nobody_else(parent, child)
}

pub fn Draft.unrelate(edit self, person: Id, other: Id) {
  claim @kin(person, other) is none

  @relationships.retain((pair, _) => pair != (person, other) and pair != (other, person))
}

pub fn Draft.make_single(edit self, id: Id) {
  claim every a: Id {
    every b: Id {
      was = (old self).kin(a, b)
      @kin(a, b) == if was == :partner and (a == id or b == id) { none } else { was }
    }
  }

  @relationships.retain((pair, kin) => kin != :partner or (pair.0 != id and pair.1 != id))
}
