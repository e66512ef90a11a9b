// Sorts the people who live here into households.
import ./draft { Draft, have_distinct_ids, is_in_order }
import ./grouping { Labels, Link, label_groups }
import ./person { Id, Person }
import ./ties { are_tied }

pub type Household = List<Person>

pub spec fn are_together(groups: [Household], a: Person, b: Person) -> Bool {
  any group in groups { group.has(a) and group.has(b) }
}

spec fn are_separate(groups: [Household]) -> Bool {
  every later in 0..groups.size {
    every earlier in 0..later {
      every person: Person {
        not (groups[earlier].has(person) and groups[later].has(person))
      }
    }
  }
}

// A labeling of the people that splits no two whom the rules tie.
spec fn obeys_ties(draft: Draft, labels: Labels) -> Bool {
  every a in draft.people {
    every b in draft.people {
      if are_tied(draft, a, b) { labels.get(a.id) == labels.get(b.id) }
    }
  }
}

spec fn no_tie_crosses(side: SpecSet<Id>, draft: Draft) -> Bool {
  every a in draft.people {
    every b in draft.people {
      if are_tied(draft, a, b) { side.has(a.id) == side.has(b.id) }
    }
  }
}

pub fn households(draft: Draft) -> List<Household> {
  // Each resident belongs to exactly one household.
  claim every person in draft.people {
    if person.lives_here() {
      any household in result { household.has(person) }
    }
  }

  claim are_separate(result)

  // Nobody is in their household twice.
  claim every household in result {
    have_distinct_ids(household) and is_in_order(household, draft.applicant_id)
  }

  // A household has only residents, and is never empty.
  claim every household in result {
    household.size > 0
      and every person in household { draft.people.has(person) and person.lives_here() }
  }

  claim every a in draft.people {
    every b in draft.people {
      if a.lives_here() and b.lives_here() {
        are_together(result, a, b) == (labels_of(draft).get(a.id) == labels_of(draft).get(b.id))
      }
    }
  }

  split_by_label(draft.in_order().filter(person => person.lives_here()), labels_of(draft))
}

// The household that's applying. It's empty until there's an applicant.
pub fn own_household(draft: Draft) -> Household {
  claim have_distinct_ids(result) and is_in_order(result, draft.applicant_id)
  claim every person in result { draft.people.has(person) and person.lives_here() }
  claim if draft.applicant() is some(applicant) {
    every person: Person {
      result.has(person) == are_together(households(draft), applicant, person)
    }
  } else {
    result.is_empty()
  }

  applicant = draft.applicant() else return []
  households(draft).first_where(household => household.has(applicant)) else []
}

fn split_by_label(people: [Person], labels: Labels) -> List<Household> {
  claim every person in people {
    any group in result { group.has(person) }
  }

  claim are_separate(result)
  claim every group in result { is_whole_group(group, people, labels) }
  claim every group in result { keeps_order(group, people) }

  var groups = List<Household>()
  for person in people {
    invariant every group in groups { is_whole_group(group, people, labels) }

    if groups.any(group => group.has(person)) { continue }
    groups.push(labeled_like(person, people, labels))
  }

  groups
}

// The group has all the people with some one label, and nobody else.
spec fn is_whole_group(group: [Person], people: [Person], labels: Labels) -> Bool {
  group.size > 0 and every person: Person {
    group.has(person) == (people.has(person) and labels.get(person.id) == labels.get(group[0].id))
  }
}

spec fn keeps_order(group: [Person], people: [Person]) -> Bool {
  every applicant: Id? {
    if is_in_order(people, applicant) { is_in_order(group, applicant) }
  }
}

fn labeled_like(person: Person, people: [Person], labels: Labels) -> Household {
  proved require people.has(person)
  claim result.has(person)
    and is_whole_group(result, people, labels)
    and keeps_order(result, people)

  people.filter(other => labels.get(other.id) == labels.get(person.id))
}

fn labels_of(draft: Draft) -> Labels {
  claim obeys_ties(draft, result)
  claim every side: SpecSet<Id> {
    if no_tie_crosses(side, draft) {
      every person in draft.people {
        result.get(person.id) is some(label) and side.has(person.id) == side.has(label)
      }
    }
  }

  label_groups(draft.people.map(person => person.id), links(draft))
}

fn links(draft: Draft) -> List<Link> {
  claim every a in draft.people {
    every b in draft.people {
      if are_tied(draft, a, b) { result.has(Link { a: a.id, b: b.id }) }
    }
  }

  claim every side: SpecSet<Id> {
    if no_tie_crosses(side, draft) { grouping.no_link_crosses(side, result) }
  }

  draft.people.flat_map(a => draft.people
    .filter(b => are_tied(draft, a, b))
    .map(b => Link { a: a.id, b: b.id }))
}

// People whom a rule ties are never split up.
pub proof fn tied_people_are_together(draft: Draft, a: Person, b: Person) {
  require draft.people.has(a) and draft.people.has(b) and are_tied(draft, a, b)
  claim if households(draft) returns groups { are_together(groups, a, b) }
}

// Whatever else is answered, a child who lives here is never parted from a parent who does.
pub proof fn no_child_is_parted_from_a_parent(draft: Draft, child: Person, parent: Person) {
  require draft.people.has(child) and child.lives_here() and child.age < 18
  require draft.people.has(parent) and parent.lives_here()
  require draft.kin(parent.id, child.id) == :parent
  claim if households(draft) returns groups { are_together(groups, child, parent) }
}

// Nobody is put in a household needlessly: it never reaches past some people whom no tie leaves.
pub proof fn only_ties_join_people(draft: Draft, part: [Person], a: Person, b: Person) {
  require every person in part { draft.people.has(person) }
  require no_tie_leaves(part, draft.people, draft)
  require part.has(a) and are_together(households(draft), a, b)
  claim part.has(b)

  side = SpecSet.of(part.map(person => person.id))
  prove every person in draft.people { side.has(person.id) == part.has(person) }
  prove no_tie_crosses(side, draft)
}

pub proof fn no_tie_leaves_a_household(draft: Draft, household: Household) {
  require households(draft).has(household)
  claim no_tie_leaves(household, draft.people, draft)
}

// No tie leads from one of `part` to any other of `people`.
pub spec fn no_tie_leaves(part: [Person], people: [Person], draft: Draft) -> Bool {
  every inside in part {
    every person in people {
      if are_tied(draft, person, inside) { part.has(person) }
    }
  }
}

// Any part of a household that no tie leaves is the whole of it.
pub proof fn cannot_be_split(draft: Draft, household: Household, part: [Person]) {
  require households(draft).has(household)
  require part.size > 0 and every person in part { household.has(person) }
  require no_tie_leaves(part, household, draft)
  claim every person in household { part.has(person) }

  no_tie_leaves_a_household(draft, household)
  prove every person in household { part.has(person) } by {
    only_ties_join_people(draft, part, part[0], person)
  }
}

// The same people are together, whatever order they were entered in.
pub proof fn entry_order_changes_no_household(draft: Draft, shuffled: Draft, a: Person, b: Person) {
  require is_permutation(shuffled.people, draft.people)
  require shuffled.relationships == draft.relationships
  require households(draft) returns _ and households(shuffled) returns _
  claim are_together(households(draft), a, b) == are_together(households(shuffled), a, b)

  // Each draft is a shuffle of the other, so one lemma serves both ways.
  if are_together(households(draft), a, b) { stay_together(draft, shuffled, a, b) }
  if are_together(households(shuffled), a, b) { stay_together(shuffled, draft, a, b) }
}

proof fn stay_together(draft: Draft, shuffled: Draft, a: Person, b: Person) {
  require is_permutation(shuffled.people, draft.people)
  require shuffled.relationships == draft.relationships
  require are_together(households(draft), a, b) and households(shuffled) returns _
  claim are_together(households(shuffled), a, b)

  same_answers_give_same_ties(draft, shuffled)
  if households(shuffled).first_where(it => it.has(a)) is some(household) {
    no_tie_leaves_a_household(shuffled, household)
    only_ties_join_people(draft, household, a, b)
  }
}

pub proof fn same_answers_give_same_ties(draft: Draft, shuffled: Draft) {
  require is_permutation(shuffled.people, draft.people)
  require shuffled.relationships == draft.relationships
  claim every a: Person {
    every b: Person { are_tied(draft, a, b) == are_tied(shuffled, a, b) }
  }

  prove every a: Int {
    every b: Int { draft.kin(a, b) == shuffled.kin(a, b) }
  }

  prove every child: Person {
    ties.has_parent_here(draft, child) == ties.has_parent_here(shuffled, child)
  }
}
