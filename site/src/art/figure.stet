// Draws a performer. A figure's origin is at its hips, 46 above its feet and 50 below its nose.
import ../rules/troupe { Performer }

// Each is one line, from the left hand through the shoulders to the right hand.
pub table Arms | path: Literal {
  down         | "M-17 2L-17-15L-9-30H9L17-15L17 2"
  hips         | "M-11-4L-24-16L-9-30H9L24-16L11-4"
  out          | "M-46-36L-28-31L-9-30H9L28-31L46-36"
  cheer        | "M-36-60L-25-43L-9-30H9L25-43L36-60"
  up           | "M-20-72L-22-48L-9-30H9L22-48L20-72"
  juggle       | "M-31-22L-19-12L-9-30H9L19-12L31-22"
  wave         | "M-11-4L-24-16L-9-30H9L27-38L36-57"
  reach        | "M-11-4L-24-16L-9-30H9L28-28L46-32"
  pull         | "M30-16L10-16L-9-30H9L24-20L40-18"
}

// Each is one line, from the left foot through the hips to the right foot.
pub table Legs | path: Literal {
  stand        | "M-8 43L-7 20L-5-2H5L7 20L8 43"
  wide         | "M-24 43L-17 20L-5-2H5L17 20L24 43"
  stride       | "M-17 43L-7 22L-5-2H5L17 18L15 43"
  stork        | "M-3 43L-4 20L-5-2H5L25 11L6 23"
  splits       | "M-48 6L-26 3L-5-2H5L26 3L48 6"
  tuck         | "M-8 22L-23 6L-5-2H5L23 6L8 22"
  pedal        | "M-7 41L-15 19L-5-2H5L21 9L10 30"
}

// With no performer, it's a silhouette. `turn` is in degrees, and `flipped` mirrors it.
pub view Figure(
  who: Performer?,
  x: Int = 0,
  y: Int = -46,
  arms: Arms = :out,
  legs: Legs = :stand,
  turn: Int = 0,
  flipped: Bool = false,
) {
  <g
    class="figure {costume(who)}"
    transform="translate({x} {y}) rotate({turn}) scale({if flipped { -1 } else { 1 }} 1)"
  >
    <path class="limb legs" d={legs.path}/>
    <path class="limb shoes" d={legs.path} pathLength="100"/>
    <path class="limb arms" d={arms.path}/>
    <Torso who={who}/>
    <g transform="translate(0 -50)"><Head who={who}/></g>
  </g>
}

// The class that sets a performer's colors.
pub table costume(who: Performer?) -> Literal {
  some(:mabel) => "mabel"
  some(:bruno) => "bruno"
  some(:pip)   => "pip"
  some(:odile) => "odile"
  some(:kofi)  => "kofi"
  some(:suki)  => "suki"
  none         => "nobody"
}

pub view Portrait(who: Performer) {
  <svg class="portrait {costume(who)}" viewBox="-27 -80 54 54" aria-hidden="true">
    <Figure who={who} y={0} arms={:down}/>
  </svg>
}

view Torso(who: Performer?) {
  <path class="costume" d="M-12-34Q0-38 12-34L9-10L11 4Q0 10-11 4L-9-10Z"/>
  match who {
    some(:bruno) => {
      <path class="costume" d="M-17-34Q0-39 17-34L12 4Q0 10-12 4Z"/>
      <path class="trim-line" d="M-14-26H14M-13-17H13M-12-8H12"/>
    }
    some(:pip) => <path
      class="trim"
      d="M-17-37l5 9 6-5 6 7 6-7 6 5 5-9ZM0-22l4 4-4 4-4-4ZM0-10l4 4-4 4-4-4Z"
    />
    some(:odile) => <path class="trim" d="M-9-9H9L24 5Q0 13-24 5Z"/>
    some(:kofi) => <path class="trim" d="M-6-35H6L0-12Z"/>
    some(:mabel) => <path class="trim" d="M0-29l2 6h7l-5 4 2 7-6-4-6 4 2-7-5-4h7Z"/>
    some(:suki) => <path class="trim-line" d="M-10-32L8-9M-8-7H8"/>
    none => {}
  }
}

view Head(who: Performer?) {
  <circle class="skin" r="14"/>

  performer = who else return

  <circle class="ink" cx="-5" cy="0" r="1.6"/>
  <circle class="ink" cx="5" cy="0" r="1.6"/>
  <path class="smile" d="M-5 6Q0 11 5 6"/>
  match performer {
    :mabel => {
      <path class="trim" d="M2-14Q2-28 16-29Q15-18 2-14Z"/>
      <path class="hair" d="M-16 12Q-22-16 0-17Q22-16 16 12Q11 2 9-7Q0-3-10-6Q-12 4-16 12Z"/>
    }
    :bruno => {
      <path
        class="hair"
        d="M0 3Q8 1 11 5Q15 5 15 0Q18 9 9 9Q3 9 0 6Q-3 9-9 9Q-18 9-15 0Q-15 5-11 5Q-8 1 0 3Z"
      />
      <path class="smile" d="M-8-5H-3M3-5H8"/>
    }
    :pip => {
      <circle class="hair" cx="-15" cy="-5" r="6"/>
      <circle class="hair" cx="15" cy="-5" r="6"/>
      <path class="costume" d="M-10-10L1-28L10-10Z"/>
      <circle cy="3" r="3.6" fill="#d8342c"/>
    }
    :odile => {
      <path class="hair" d="M-16 9Q-19-16 0-16Q19-16 16 9H11V-5H-11V9Z"/>
      <path class="trim" d="M-9-14l-1-9 6 4 4-7 4 7 6-4-1 9Z"/>
    }
    :kofi => {
      <path class="hair" d="M-15 0V-9H15V0L11-7H-11Z"/>
      <path class="costume" d="M-19-7V-11H-12Q-12-24 0-24Q12-24 12-11H19V-7Z"/>
    }
    :suki => {
      <circle class="hair" cx="-13" cy="-15" r="7"/>
      <circle class="hair" cx="13" cy="-15" r="7"/>
      <path class="hair" d="M-15 2Q-16-16 0-16Q16-16 15 2Q8-3 0-9Q-8-3-15 2Z"/>
    }
  }
}
