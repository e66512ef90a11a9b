// Who the Family step offers as someone's partner or parent, and when that needs an answer.
import ./draft { Draft }
import ./kin { Kin }
import ./person { Person, independent_age }

// Whether `other` is, or could be, this kin of `person`. The applicant is never offered.
pub fn is_offered(draft: Draft, other: Person, kin: Kin, person: Person) -> Bool {
  draft.is_asked_about_kin(other) and match draft.kin(other.id, person.id) {
    some(given) => given == kin
    none => other.id != person.id
      and person.lives_here()
      and other.lives_here()
      and kin.fits_ages(other, person)
  }
}

// "Nobody else" speaks only for those who were offered when it was chosen.
pub fn has_nobody_else(draft: Draft, child: Person) -> Bool {
  not draft.has_ticked_parent(child.id)
    and draft.people.all(
      other => not is_offered(draft, other, :parent, child) or child.not_parents.has(other.id)
    )
}

pub fn needs_answer_on_parents(draft: Draft, child: Person, applicant: Person) -> Bool {
  child.age < independent_age
    and not draft.has_ticked_parent(child.id)
    and not has_nobody_else(draft, child)
    and not is_in_ordinary_family(draft, child, applicant)
}

// It's the applicant's child, and only the applicant's partner and children are offered.
fn is_in_ordinary_family(draft: Draft, child: Person, applicant: Person) -> Bool {
  draft.kin(child.id, applicant.id) == :child
    and draft.people.all(
      other => not is_offered(draft, other, :parent, child)
        or draft.kin(other.id, applicant.id) is some(:partner | :child)
    )
}
