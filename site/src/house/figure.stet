// The little figure that stands for a person, in the house and beside their name.
import ../rules/person { Person }

const hues = [14, 205, 280, 42, 160, 335, 232, 95, 186, 308]

// It stands on the origin. Its color goes by its place in `everyone`, so that few people share one.
pub view Figure(person: Person, everyone: [Person]) {
  place = everyone.find_where(other => other.id == person.id) else return
  hue = hues[place % hues.size]
  size = if person.is_adult() { "adult" } else if person.age >= 12 { "teen" } else { "child" }

  <g class="figure-{size}">
    <path d="M-18 0v-9a18 18 0 0 1 36 0v9z" fill="hsl({hue} 50% 50%)"/>
    <circle cy="-38" r="13" fill="hsl({hue} 62% 80%)"/>
    <path class="face" d="M-4.5 -40v1M4.5 -40v1M-4 -33.5q4 3.5 8 0"/>
  </g>
}

pub view Portrait(person: Person, everyone: [Person]) {
  <svg class="portrait" viewBox="-28 -57 56 56" aria-hidden="true">
    <Figure person={person} everyone={everyone}/>
  </svg>
}
