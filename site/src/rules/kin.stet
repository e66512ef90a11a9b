// The ways in which one person can be related to another.
import json { Json }
import ./person { Person }

const youngest_partner = 16
const youngest_parent = 12

pub table Kin | label: Str {
  partner     | "Spouse or partner"
  child       | "Child or stepchild"
  parent      | "Parent or stepparent"
  sibling     | "Brother or sister"
  grandchild  | "Grandchild"
  grandparent | "Grandparent"
  relative    | "Other relative"
  housemate   | "Friend or housemate"
}

pub Kin is Json

pub fn Kin.noun(self) -> Text { @label.lower_ascii() }

// The same relationship, seen from the other side.
pub fn Kin.reversed(self) -> Kin {
  match self {
    :child => :parent
    :parent => :child
    :grandchild => :grandparent
    :grandparent => :grandchild
    :partner | :sibling | :relative | :housemate => self
  }
}

claim every kin: Kin { kin.reversed().reversed() == kin }

// Whether the ages allow `person` to be `other`'s kin. This catches an answer that's given the
// wrong way round, which would put people in the wrong household.
pub fn Kin.fits_ages(self, person: Person, other: Person) -> Bool {
  claim result == match self {
    :partner => person.age >= 16 and other.age >= 16
    :parent | :grandparent => person.age >= max(12, other.age + 1)
    :child | :grandchild => other.age >= max(12, person.age + 1)
    else => true
  }

  match self {
    :partner => min(person.age, other.age) >= youngest_partner
    :parent | :grandparent => could_be_parent(person, other)
    :child | :grandchild => could_be_parent(other, person)
    :sibling | :relative | :housemate => true
  }
}

fn could_be_parent(parent: Person, child: Person) -> Bool {
  parent.age > child.age and parent.age >= youngest_parent
}
