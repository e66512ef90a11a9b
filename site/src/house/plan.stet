// Lays out the picture of the house: a room for each group, and a seat for each person.
import ../rules/person { Person }
import ./groups { Group, Standing }

pub const left_wall = 20
pub const inner_width = 360
pub const seat_width = 66

const eaves = 78
const wall = 6
const headroom = 30
const first_tabletop = headroom + 58
const row_height = 100
const seats_in_row = 5

// A table, or just a line of people if they have none. Like a seat, its y is the tabletop's.
pub data Row { x: Int, y: Int, width: Int }
pub data Room { standing: Standing, x: Int, y: Int, width: Int, height: Int, rows: List<Row> }
pub data Seat { person: Person, standing: Standing, x: Int, y: Int }
pub data Plan { rooms: List<Room> = [], seats: List<Seat> = [], ground: Int = eaves }

pub fn lay_out(groups: [Group]) -> Plan {
  var plan = Plan {}, indoors = groups.filter(group => group.standing != :elsewhere)
  if indoors.is_empty() { indoors.push(Group { standing: :own, people: [] }) }

  var at = 0
  while at < indoors.size {
    // Two small groups share a floor, which keeps a house of lodgers from becoming a tower.
    is_shared = indoors.get(at + 1) is some(next) and is_small(next) and is_small(indoors[at])
    end = at + if is_shared { 2 } else { 1 }
    plan.ground = plan.add_floor(indoors[at..end]) + wall
    at = end
  }

  _ = plan.add_floor(groups.filter(group => group.standing == :elsewhere))

  // A figure only glides to its new seat if it keeps its place among the others in the markup.
  plan.seats.sort_by(seat => seat.person.id)
  plan
}

pub fn Plan.height(self) -> Int {
  lowest = @rooms.last() else return @ground
  lowest.y + lowest.height + 2 * wall + 2
}

fn is_small(group: Group) -> Bool { group.people.size <= 2 }

// Adds rooms side by side under what's there, and returns where they end.
fn Plan.add_floor(edit self, groups: [Group]) -> Int {
  var bottom = @ground
  for at, group in groups {
    width = (inner_width + wall) / groups.size - wall
    bottom = @ground + @add_room(group, left_wall + at * (width + wall), width)
  }

  bottom
}

// Returns the room's height.
fn Plan.add_room(edit self, group: Group, x: Int, width: Int) -> Int {
  var rows = List<Row>()
  for people in group.people.chunks(seats_in_row) {
    row = Row {
      x: x + (width - people.size * seat_width) / 2,
      y: @ground + first_tabletop + rows.size * row_height,
      width: people.size * seat_width,
    }

    for at, person in people {
      seat_x = row.x + at * seat_width + seat_width / 2
      @seats.push(Seat { person, standing: group.standing, x: seat_x, y: row.y })
    }

    rows.push(row)
  }

  // An empty house still has a table waiting.
  if rows.is_empty() {
    rows.push(Row { x: x + width / 3, y: @ground + first_tabletop, width: width / 3 })
  }

  height = headroom + rows.size * row_height
  @rooms.push(Room { standing: group.standing, x, y: @ground, width, height, rows })
  height
}
