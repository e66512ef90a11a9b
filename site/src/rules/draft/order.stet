// The one order in which people are shown.
part of draft

// Everyone, with the applicant first and then from the oldest down. Every list follows this
// order, so that none of them depends on the order of entry.
pub fn Draft.in_order(self) -> List<Person> {
  claim is_permutation(result, @people)
  claim is_in_order(result, @applicant_id)

  @people.sorted_by(person => (not @is_applicant(person), -person.age, person.name[..], person.id))
}

pub spec fn is_in_order(people: [Person], applicant: Id?) -> Bool {
  opaque

  claim if result { have_distinct_ids(people) }

  every later in 0..people.size {
    every earlier in 0..later { comes_before(people[earlier], people[later], applicant) }
  }
}

spec fn comes_before(a: Person, b: Person, applicant: Id?) -> Bool {
  if a.id == b.id { return false }
  if a.id == applicant or b.id == applicant { return b.id != applicant }
  if a.age != b.age { return a.age > b.age }
  if a.name != b.name { a.name < b.name } else { a.id < b.id }
}

pub proof fn has_one_order(people: [Person], same_people: [Person], applicant: Id?) {
  require is_in_order(people, applicant) and is_in_order(same_people, applicant)
  require every person: Person { people.has(person) == same_people.has(person) }
  claim people == same_people

  same_members_sorted(people, same_people, (a, b) => comes_before(a, b, applicant))
}
