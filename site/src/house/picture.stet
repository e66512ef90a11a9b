// A cutaway of the home, in which each household sits at its own table.
import ../rules/draft { Draft }
import ../rules/person { Person }
import ../rules/reasons { short_name }
import ./figure { Figure }
import ./groups { Group, groups }
import ./plan { Room, Row, Seat, inner_width, lay_out, left_wall, seat_width }

pub view House(draft: Draft) {
  live shown = groups(draft)
  live layout = lay_out(@shown)

  <svg
    class="house"
    viewBox="0 0 400 {@layout.height()}"
    role="img"
    aria-label={describe(@shown, draft.people)}
  >
    <Building ground={@layout.ground}/>
    for at, room in @layout.rooms key at { <Interior room={room}/> }
    for seat in @layout.seats key seat.person.id {
      <Sitter seat={seat} everyone={draft.people}/>
    }
  </svg>
}

fn describe(shown: [Group], everyone: [Person]) -> Text {
  if shown.is_empty() { return "An empty house." }
  sentences = shown.map(group => {
    names = group.people.map(person => short_name(person, everyone))
    "{group.standing.label}: {names.join(", ")}."
  })

  sentences.join(" ")
}

view Building(ground: Int) {
  <rect class="chimney" x="292" y="16" width="26" height="44" rx="3"/>
  <rect class="walls" x={left_wall - 6} y="70" width={inner_width + 12} height={ground - 70}/>
  <path class="roof" d="M6 70 200 6 394 70z"/>
  <circle class="attic" cx="200" cy="44" r="13"/>
  <path class="attic" d="M187 44h26M200 31v26"/>
  <rect class="lawn" y={ground} width="400" height="7" rx="3.5"/>
}

view Interior(room: Room) {
  <g class="is-{room.standing.name}">
    <rect class="room" x={room.x} y={room.y} width={room.width} height={room.height} rx="5"/>
    <text class="sign" x={room.x + room.width / 2} y={room.y + 22}>{room.standing.label}</text>
    if room.standing is :own | :separate {
      for at, row in room.rows key at { <DiningTable row={row}/> }
    }
  </g>
}

view DiningTable(row: Row) {
  <path class="legs" d="M{row.x + 8} {row.y}v42M{row.x + row.width - 8} {row.y}v42"/>
  <rect class="cloth" x={row.x - 6} y={row.y} width={row.width + 12} height="25" rx="5"/>
}

view Sitter(seat: Seat, everyone: [Person]) {
  name = short_name(seat.person, everyone)
  label = if name.char_count() > 12 { "{name.first_bytes(11)}…" } else { name }

  <g class="sitter is-{seat.standing.name}" style.translate="{seat.x}px {seat.y}px">
    <Figure person={seat.person} everyone={everyone}/>
    if seat.standing is :own | :separate {
      <path class="bowl" d="M6 -9h21q-1 9-7 9h-7q-6 0-7-9z"/>
    }
    <text
      y="17"
      textLength={if label.char_count() > 8 { seat_width - 6 }}
      lengthAdjust="spacingAndGlyphs"
    >
      {label}
    </text>
  </g>
}
