// What the application doesn't depend on: the order of entry, and anyone outside the household.
part of application

// Both drafts have these people, with the same answers about each of them and between them.
spec fn agree_about(people: [Person], draft: Draft, other: Draft) -> Bool {
  (draft.applicant_id, draft.address, draft.phone)
      == (other.applicant_id, other.address, other.phone)
    and every a in people {
      draft.people.has(a)
        and other.people.has(a)
        and every b in people { draft.kin(a.id, b.id) == other.kin(a.id, b.id) }
    }
}

// Outsiders may be added, removed or given any answers or costs. As long as no rule ties one to a
// member, not a word of the application changes, so nothing about them can be read from it.
pub proof fn outsiders_change_nothing(draft: Draft, other: Draft) {
  require prepare(draft) is not none and prepare(other) is not none
  require agree_about(own_household(draft), draft, other)
  require costs.agree_on_what_counts(draft.costs, other.costs, own_household(draft))
  require households.no_tie_leaves(own_household(draft), other.people, other)
  claim prepare(draft) == prepare(other)

  household = own_household(draft)
  same_household(draft, other)
  reasons.same_ties_give_same_reasons(draft, other, household)
  costs.same_costs_give_same_lines(draft.costs, other.costs, household)
  same_form(draft, other, household)
}

// The same answers give the same application, whatever order the people and the costs are in.
pub proof fn entry_order_changes_no_application(draft: Draft, shuffled: Draft) {
  require is_permutation(shuffled.people, draft.people)
  require is_permutation(shuffled.costs, draft.costs)
  require shuffled.relationships == draft.relationships
  require (draft.applicant_id, draft.address, draft.phone)
    == (shuffled.applicant_id, shuffled.address, shuffled.phone)
  require prepare(draft) returns _ and prepare(shuffled) returns _
  require own_household(draft) returns _ and own_household(shuffled) returns _
  claim prepare(draft) == prepare(shuffled)

  prove every a: Id {
    every b: Id { draft.kin(a, b) == shuffled.kin(a, b) }
  }

  prove draft.applicant() == shuffled.applicant()
  prove every child: Person {
    every applicant: Person {
      relatives.has_told_parents(draft, child, applicant)
        == relatives.has_told_parents(shuffled, child, applicant)
    }
  }

  prove gaps.is_settled(draft) == gaps.is_settled(shuffled)

  if gaps.is_settled(draft) {
    households.same_answers_give_same_ties(draft, shuffled)
    households.no_tie_leaves_a_household(draft, own_household(draft))
    same_household(draft, shuffled)
    if is_finished(draft) { outsiders_change_nothing(draft, shuffled) }
  }
}

proof fn same_household(draft: Draft, other: Draft) {
  require own_household(draft).size > 0 and own_household(other) returns _
  require agree_about(own_household(draft), draft, other)
  require households.no_tie_leaves(own_household(draft), other.people, other)
  claim own_household(other) == own_household(draft)
  claim ties.have_same_ties(own_household(draft), draft, other)

  (ours, theirs) = (own_household(draft), own_household(other))
  applicant = ours[0]
  prove draft.applicant() == applicant and other.applicant() == applicant
  households.no_tie_leaves_a_household(draft, ours)
  households.no_tie_leaves_a_household(other, theirs)
  same_ties(ours, draft, other)
  prove every person in theirs { ours.has(person) } by {
    households.only_ties_join_people(other, ours, applicant, person)
  }

  households.cannot_be_split(draft, ours, theirs)
  has_one_order(ours, theirs, draft.applicant_id)
}

// Rule 4 looks at everyone for a child's parent, but such a parent is among `people` too.
proof fn same_ties(people: [Person], draft: Draft, other: Draft) {
  require agree_about(people, draft, other)
  require households.no_tie_leaves(people, draft.people, draft)
  require households.no_tie_leaves(people, other.people, other)
  claim ties.have_same_ties(people, draft, other)

  prove every child in people {
    if child.lives_here() {
      ties.needs_caregiver(draft, child) == ties.needs_caregiver(other, child)
    }
  }
}

proof fn same_form(draft: Draft, other: Draft, household: Household) {
  require prepare(draft) is not none and prepare(other) is not none
  require own_household(draft) == household and own_household(other) == household
  require agree_about(household, draft, other)
  require reasons.why_together(draft, household) == reasons.why_together(other, household)
  require cost_lines(draft.costs, household) == cost_lines(other.costs, household)
  claim prepare(draft) == prepare(other)
}
