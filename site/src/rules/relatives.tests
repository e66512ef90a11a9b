import ./gaps { gaps_about }
import ./person { Id }
import ./samples { Event, Stage, generated, home, nights }

fn is_open(draft: Draft, id: Id) -> Bool {
  child = draft.find(id) else panic("they're listed")
  gaps_about(draft, child, draft.people[0]).any(gap => gap.question.starts_with("Is anyone else"))
}

// Who has a box to tick for a child, with nothing shared with relatives.stet. Person 0 is applying.
fn model_boxes(draft: Draft, id: Id) -> List<Id> {
  child = draft.find(id) else return []
  draft.people[1..]
    .filter(other => match draft.kin(other.id, id) {
      some(:parent) => other.lives_here() or draft.has_partner_besides(other.id, id)
      some(_) => false
      none =>
        child.lives_here() and other.lives_here() and other.age >= 12 and other.age > child.age
    })
    .map(other => other.id)
}

fn model_ticks(draft: Draft, id: Id) -> List<Id> {
  model_boxes(draft, id).filter(other => draft.kin(id, other) == :child)
}

test "the question about parents is open exactly when a slow model of what was said has it open" (
  stages: [Stage; 6],
  later: List<Event>,
) {
  // Everyone starts with an answer, so that there's often one for a later change to upset.
  events = List.filled_by(6, who => Event.nobody_else(who)) + later
  var ruled_out = Set<(Id, Id)>()
  for at, event in events {
    (before, draft) = (generated(stages, events[..at]), generated(stages, events[..at + 1]))
    match event {
      :nobody_else(child) if model_ticks(before, child).is_empty() => {
        ruled_out.retain(pair => pair.1 != child)
        for other in model_boxes(before, child) { _ = ruled_out.add((other, child)) }
      }
      :parent(parent, child)
        | :related(parent, :parent, child)
        | :related(child, :child, parent) => if model_ticks(draft, child).has(parent) {
          ruled_out.retain(pair => pair.1 != child)
        }
      :leaves(who) => ruled_out.retain(
        pair => pair.0 != who
          and (who == 0 or pair.1 != who)
          and not model_ticks(before, pair.1).has(who)
      )
      else => {}
    }

    for child in draft.people {
      boxes = model_boxes(draft, child.id)
      is_asked = child.id != 0 and child.lives_here() and child.age <= 21
      is_optional = draft.kin(0, child.id) == :parent
        and boxes.all(other => draft.kin(0, other) is some(:partner | :parent))
      is_answered = model_ticks(draft, child.id).size > 0
        or boxes.all(other => ruled_out.has((other, child.id)))
      expect (child.id, is_open(draft, child.id))
        == (child.id, is_asked and not is_optional and not is_answered)
    }
  }
}

test "a tab that's behind can't rule out someone it hasn't shown, or a parent who has been ticked" {
  var draft = home([("Ann", 25), ("Ben", 19), ("Cy", 40), ("May", 50)])
  draft.rule_out_parents(1, [2])
  expect is_open(draft, 1)
  draft.relate(3, :parent, 1)
  draft.rule_out_parents(1, [2, 3])
  draft.unrelate(3, 1)
  expect is_open(draft, 1)
}

test "a ticked parent who counts at another home neither answers the question nor blocks it" {
  var draft = home([("Ann", 40), ("Kit", 1), ("Cy", 40), ("Dot", 17)])
  draft.relate(3, :parent, 1)
  draft.update(3, dot => dot.nights = nights(2))
  expect is_open(draft, 1)
  draft.rule_out_parents(1, [2])
  expect not is_open(draft, 1)

  // Once she's back she's ticked again, and so removing her opens the question.
  draft.update(3, dot => dot.nights = nights(14))
  expect not is_open(draft, 1) and not has_nobody_else(draft, draft.people[1])
  draft.remove(3)
  expect is_open(draft, 1)
}

test "a ticked parent who counts at another home, but is still shown as a partner, answers it" {
  var draft = home([("Ann", 18), ("Kit", 1), ("Cy", 40), ("Dot", 17)])
  draft.relate(3, :partner, 0)
  draft.relate(3, :parent, 1)
  draft.update(3, dot => dot.nights = nights(6))
  expect not is_open(draft, 1)
  draft.remove(3)
  expect is_open(draft, 1)
}

test "the question stays answered until the last ticked parent is removed" {
  var draft = home([("Ann", 25), ("Ben", 19), ("Cy", 40), ("May", 50), ("Ned", 50)])
  draft.rule_out_parents(1, [2, 3, 4])
  for parent in [3, 4] { draft.relate(parent, :parent, 1) }
  draft.remove(3)
  expect not is_open(draft, 1)
  draft.remove(4)
  expect is_open(draft, 1)
}

test "naming a parent who has no box to tick leaves Nobody else standing" {
  var draft = home([("Ann", 40), ("Kit", 1), ("Cy", 40), ("Dot", 17)])
  draft.update(3, dot => dot.nights = nights(2))
  draft.rule_out_parents(1, [2])
  draft.relate(each(0, 3), :parent, 1)
  expect not is_open(draft, 1)
}
