// The inside of the big top. What's drawn in it has its origin in the middle of the ring's floor,
// and has room for 260 on either side and 260 above.
import ./paints { cream, gold, red }

const people_per_head = 5
const rows = 4
const heads_per_row = 30

pub view Tent(label: Str, crowd: Int, children: view()) {
  <svg class="tent" viewBox="-300 -275 600 325" role="img" aria-label={label}>
    <Canvas/>
    <Stands crowd={crowd}/>
    <ellipse cy="8" rx="292" ry="52" fill="#8f2a2a"/>
    <ellipse cy="2" rx="292" ry="50" fill={red}/>
    <ellipse
      cy="2"
      rx="283"
      ry="46"
      fill="none"
      stroke={cream}
      stroke-width="7"
      stroke-dasharray="26 26"
    />
    <ellipse cy="4" rx="272" ry="42" fill="#a9703f"/>
    <ellipse cy="3" rx="205" ry="30" fill="#c98f52"/>
    <path d="M-290-275h26L205 3H-140ZM290-275h-26L-205 3H140Z" fill="#ffe9b0" opacity="0.07"/>
    children()
    <Lights/>
  </svg>
}

view Canvas() {
  <rect x="-600" y="-275" width="1200" height="325" fill="#1c1631"/>
  for stripe in -16..16 {
    fill: Literal = if stripe % 2 == 0 { "#43203f" } else { "#2b1d3f" }
    <path d="M0-400L{stripe * 64}-135q32 22 64 0Z" fill={fill}/>
  }
}

// The stands fill up evenly, with one head for every five people.
view Stands(crowd: Int) {
  for row in 0..rows {
    y = -104 + row * 18
    for seat in 0..heads_per_row {
      // Multiplying by a prime scatters the seats without repeating any.
      place = (row * heads_per_row + seat) * 43 % (rows * heads_per_row)
      if place < crowd.ceil_div(people_per_head) {
        <g
          class="spectator"
          transform="translate({-350 + seat * 24 + row % 2 * 10} {y})"
          fill="hsl({250 + place * 47 % 130} 28% {34 + place * 5 % 14}%)"
        >
          <circle cy="-6" r="6"/>
          <path d="M-10 12Q-10 0 0 0Q10 0 10 12Z"/>
        </g>
      }
    }
    <rect x="-600" y={y + 10} width="1200" height="5" fill="#332a52"/>
  }
}

view Lights() {
  for swag in -4..4 {
    <g transform="translate({swag * 150} -277)">
      <path d="M0 0Q75 36 150 0" fill="none" stroke="#6b5a70"/>
      for bulb in 1..6 {
        <circle cx={bulb * 25} cy={2 * bulb * (6 - bulb) + 2} r="6" fill={gold} opacity="0.2"/>
        <circle cx={bulb * 25} cy={2 * bulb * (6 - bulb) + 2} r="2.6" fill={gold}/>
      }
    </g>
  }
}
