import ../rules/draft { Draft }
import ../rules/samples { Event, Stage, generated, home, nights }

fn is_inside(seat: Seat, room: Room) -> Bool {
  room.x <= seat.x - seat_width / 2
    and seat.x + seat_width / 2 <= room.x + room.width
    and room.y < seat.y < room.y + room.height
}

fn expect_everyone_seated(draft: Draft) {
  var shown = groups.groups(draft)
  plan = lay_out(shown)
  expect plan.seats.map(seat => seat.person.id) == draft.people.map(person => person.id).sorted()
  if not draft.people.any(person => person.lives_here()) {
    shown.insert(0, Group { standing: :own, people: [] })
  }

  expect plan.rooms.size == shown.size
  for at, room in plan.rooms {
    seated = plan.seats.filter(seat => is_inside(seat, room)).map(seat => seat.person.id)
    expect seated == shown[at].people.map(person => person.id).sorted()
    expect room.y + room.height < plan.height()
  }
}

test "everyone has one seat, in their own group's room" (stages: [Stage; 6], events: List<Event>) {
  expect_everyone_seated(generated(stages, events))
}

test "a house where nobody lives has an empty room above its visitors" {
  var draft = home([("Cy", 5)])
  draft.update(0, child => child.nights = nights(6))
  expect_everyone_seated(draft)
}

test "a large household gets more tables in the same room" {
  people = List.filled_by(12, id => Person { id, name: "Kit", age: 30 })
  plan = lay_out([Group { standing: :own, people }])
  expect plan.rooms.map(room => room.rows.size) == [3]
  expect plan.seats.all(seat => is_inside(seat, plan.rooms[0]))
  expect Set.of(plan.seats.map(seat => (seat.x, seat.y))).size == 12
}
