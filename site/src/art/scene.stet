// Draws an act in the ring.
import ../rules/acts { Act }
import ../rules/troupe { Performer }
import ./big_acts
import ./paints { cream, gold, ink, red, wood }
import ./figure { Figure }
import ./motion { Rock, Toss }
import ./small_acts

// Any role that `cast` leaves out is drawn as a silhouette.
pub view Scene(act: Act, cast: [Performer]) {
  match act {
    :cartwheels => <small_acts.Cartwheels cast={cast}/>
    :cascade => <small_acts.Cascade cast={cast}/>
    :barbell => <small_acts.Barbell cast={cast}/>
    :pies => <small_acts.Pies cast={cast}/>
    :barrel => <small_acts.Barrel cast={cast}/>
    :rabbit => <small_acts.Rabbit cast={cast}/>
    :rope => <small_acts.Rope cast={cast}/>
    :hats => <small_acts.Hats cast={cast}/>
    :tug => <small_acts.Tug cast={cast}/>
    :plates => <small_acts.Plates cast={cast}/>
    :hoop => <small_acts.Hoop cast={cast}/>
    :lift => <small_acts.Lift cast={cast}/>
    :pyramid => <small_acts.Pyramid cast={cast}/>
    :sleeper => <small_acts.Sleeper cast={cast}/>
    :passing => <big_acts.Passing cast={cast}/>
    :storm => <big_acts.Storm cast={cast}/>
    :waltz => <big_acts.Waltz cast={cast}/>
    :chase => <big_acts.Chase cast={cast}/>
    :silks => <big_acts.Silks cast={cast}/>
    :sawing => <big_acts.Sawing cast={cast}/>
    :teeterboard => <big_acts.Teeterboard cast={cast}/>
    :wire => <big_acts.Wire cast={cast}/>
    :trapeze => <big_acts.Trapeze cast={cast}/>
    :cannon => <big_acts.Cannon cast={cast}/>
    :ring => <big_acts.Ring cast={cast}/>
  }
}

// When an act is canceled, the goat has the ring to itself.
pub view Apology() {
  <g transform="translate(-75 0) rotate(-3)">
    <path d="M0 0V-70" stroke={wood} stroke-width="7"/>
    <rect
      x="-80"
      y="-135"
      width="160"
      height="68"
      rx="4"
      fill={cream}
      stroke={red}
      stroke-width="4"
    />
    <text y="-103" text-anchor="middle" font-size="22" font-weight="bold" fill={red}>
      "CANCELED"
    </text>
    <text y="-82" text-anchor="middle" font-size="12" fill={ink}>"Refunds at the door"</text>
  </g>
  <g transform="translate(85 0)">
    <path
      d="M-18-30V-2M-8-30V0M22-30V-2M32-30V0M36-50L46-62"
      stroke="white"
      stroke-width="6"
      stroke-linecap="round"
    />
    <rect x="-26" y="-58" width="66" height="34" rx="16" fill="white"/>
    <path d="M-6-58H24V-38Q9-30-6-38Z" fill={red} stroke={gold} stroke-width="2"/>
    <Rock x={-20} y={-48} degrees={7} seconds={0.35}>
      <path
        d="M-8-28Q-4-46 10-42"
        fill="none"
        stroke={gold}
        stroke-width="4"
        stroke-linecap="round"
      />
      <path d="M8 0L0-22L10-26L-4-30Q-18-32-32-16Q-34-8-26-7L-23 5L-18-8L-6 8Z" fill="white"/>
      <circle cx="-15" cy="-21" r="1.8" fill={ink}/>
      <path d="M-30-11l-18 2 2 10 18-6Z" fill={gold}/>
    </Rock>
  </g>
}

// The whole company takes a bow.
pub view CurtainCall() {
  for i, who in Performer.all key who {
    <Toss x={i * 80 - 200} dx={0} height={22} seconds={0.7} phase={F64(i) * 0.23}>
      <Figure who={who} arms={:cheer} legs={:wide}/>
    </Toss>
  }
  for i in 0..36 {
    <Toss
      x={i * 97 % 520 - 260}
      y={-125}
      dx={12}
      height={40 + i * 53 % 100}
      seconds={2.4}
      phase={F64(i) * 0.37}
    >
      <rect width="6" height="4" transform="rotate({i * 40})" fill="hsl({i * 67} 85% 68%)"/>
    </Toss>
  }
}
