// Whom the Family step shows, whom it offers as someone's partner or parent, and when that needs an
// answer.
import ./draft { Draft }
import ./kin { Kin }
import ./person { Id, Person, independent_age }

// The Family step asks about each resident but the applicant. A partner who turns out to count at
// another home stays in view too, so that the couple can be undone.
pub fn is_asked_about_kin(draft: Draft, person: Person) -> Bool {
  not draft.is_applicant(person)
    and (person.lives_here()
      or draft.people.any(other => draft.kin(person.id, other.id) == :partner))
}

// Whether `parent` shows as ticked where it's asked if anyone else is this child's parent.
pub fn is_ticked_parent(draft: Draft, parent: Id, child: Id) -> Bool {
  draft.kin(parent, child) == :parent
    and draft.people.any(it => it.id == parent and is_asked_about_kin(draft, it))
}

pub fn has_ticked_parent(draft: Draft, child: Id) -> Bool {
  draft.people.any(parent => is_ticked_parent(draft, parent.id, child))
}

// Whether `other` is, or could be, this kin of `person`. The applicant is never offered.
pub fn is_offered(draft: Draft, other: Person, kin: Kin, person: Person) -> Bool {
  is_asked_about_kin(draft, other) and match draft.kin(other.id, person.id) {
    some(given) => given == kin
    none => other.id != person.id
      and person.lives_here()
      and other.lives_here()
      and kin.fits_ages(other, person)
  }
}

// "Nobody else" speaks only for those who were offered when it was chosen.
pub fn has_nobody_else(draft: Draft, child: Person) -> Bool {
  not has_ticked_parent(draft, child.id)
    and draft.people.all(
      other => not is_offered(draft, other, :parent, child) or child.not_parents.has(other.id)
    )
}

// Under 22, a parent is ticked, or "Nobody else" was said of all who could be one. The applicant's
// own child needs neither if those are just the applicant's partner and children.
pub spec fn has_told_parents(draft: Draft, child: Person, applicant: Person) -> Bool {
  child.age >= 22
    or (any other in draft.people {
      other.id != draft.applicant_id
        and draft.kin(other.id, child.id) == :parent
        and (other.lives_here()
          or any it in draft.people { draft.kin(other.id, it.id) == :partner })
    })
    or (every other in draft.people {
      if might_be_parent(draft, other, child) { child.not_parents.has(other.id) }
    })
    or (draft.kin(child.id, applicant.id) == :child and every other in draft.people {
      if might_be_parent(draft, other, child) {
        draft.kin(other.id, applicant.id) is some(:partner | :child)
      }
    })
}

spec fn might_be_parent(draft: Draft, other: Person, child: Person) -> Bool {
  other.id != draft.applicant_id
    and other.id != child.id
    and other.lives_here()
    and other.age >= max(12, child.age + 1)
    and draft.kin(other.id, child.id) is none
}

pub fn needs_answer_on_parents(draft: Draft, child: Person, applicant: Person) -> Bool {
  proved require child.lives_here()
  claim result == not has_told_parents(draft, child, applicant)

  child.age < independent_age
    and not has_ticked_parent(draft, child.id)
    and not has_nobody_else(draft, child)
    and not is_in_ordinary_family(draft, child, applicant)
}

// It's the applicant's child, and only the applicant's partner and children are offered.
fn is_in_ordinary_family(draft: Draft, child: Person, applicant: Person) -> Bool {
  draft.kin(child.id, applicant.id) == :child
    and draft.people.all(
      other => not is_offered(draft, other, :parent, child)
        or draft.kin(other.id, applicant.id) is some(:partner | :child)
    )
}
