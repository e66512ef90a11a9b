// Who is drawn with whom, given the answers so far.
import ../rules/draft { Draft }
import ../rules/gaps { gaps_about }
import ../rules/households { households }
import ../rules/person { Person }

pub table Standing | label: Str {
  own              | "Your household"
  separate         | "Separate household"
  unsettled        | "Not placed yet"
  elsewhere        | "Counted at another home"
}

pub data Group { standing: Standing, people: List<Person> }

// People outside the applicant's household wait in one group while a question about them is open,
// so that the picture doesn't call them separate too soon.
pub fn groups(draft: Draft) -> List<Group> {
  applicant = draft.applicant() else return []
  var found = List<Group>(), waiting = List<Person>()
  for people in households(draft) {
    if people.has(applicant) {
      found.push(Group { standing: :own, people })
    } else if people.all(person => gaps_about(draft, person, applicant).is_empty()) {
      found.push(Group { standing: :separate, people })
    } else {
      waiting.extend(people)
    }
  }

  visitors = draft.in_order().filter(person => not person.lives_here())
  found.push(Group { standing: :unsettled, people: waiting })
  found.push(Group { standing: :elsewhere, people: visitors })
  found.filter(group => not group.people.is_empty())
}
