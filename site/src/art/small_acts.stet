// The acts that need nothing but the prop trunk. In each, `cast` follows the order of the roles.
import ../rules/troupe { Performer }
import ./figure { Figure }
import ./motion { Rock, Slide, Spin, Toss }
import ./paints { cream, gold, ink, iron, red, steel, teal, wood }

pub view Cartwheels(cast: [Performer]) {
  <Slide y={-52} dx={50} seconds={1.8} phase={0.9}>
    <Spin x={75} seconds={1.4}>
      <Figure who={cast.get(0)} y={8} arms={:cheer} legs={:wide} turn={40}/>
    </Spin>
    <Spin x={-75} seconds={1.4}>
      <Figure who={cast.get(1)} y={-8} arms={:cheer} legs={:wide} turn={170}/>
    </Spin>
  </Slide>
}

pub view Cascade(cast: [Performer]) {
  <Figure who={cast.get(0)} arms={:juggle} legs={:wide}/>
  for i, color in [red, gold, teal] key i {
    <Toss y={-76} dx={31} height={100} phase={0.15 + F64(i) * 0.53}>
      <circle r="7" fill={color}/>
    </Toss>
  }
}

pub view Barbell(cast: [Performer]) {
  <Rock degrees={3} seconds={0.5}>
    <Figure who={cast.get(0)} arms={:up} legs={:wide}/>
    <path d="M-70-114Q0-126 70-114" fill="none" stroke={steel} stroke-width="5"/>
    for x in [-78, 78] {
      <circle cx={x} cy="-113" r="25" fill={iron}/>
      <text x={x} y="-108" text-anchor="middle" font-size="15" font-weight="bold" fill={cream}>
        "200"
      </text>
    }
  </Rock>
}

pub view Pies(cast: [Performer]) {
  <Figure who={cast.get(0)} x={-100} arms={:wave} legs={:stride} turn={6}/>
  <Rock x={100} degrees={8} seconds={0.4}>
    <Figure who={cast.get(1)} arms={:cheer} legs={:stork}/>
  </Rock>
  <Toss x={10} y={-102} dx={72} height={45} phase={0.5} is_one_way>
    <path d="M-16-2Q-12-14 0-15Q12-14 16-2Z" fill={cream}/>
    <path d="M-19-2H19L13 7H-13Z" fill={gold}/>
    <circle cy="-16" r="3.5" fill={red}/>
  </Toss>
}

pub view Barrel(cast: [Performer]) {
  <Slide dx={70} seconds={2.0} phase={1.0}>
    <Rock y={-32} degrees={120} seconds={2.0}>
      <circle r="30" fill={wood} stroke={steel} stroke-width="4"/>
      <path d="M-24-14H24M-28 0H28M-24 14H24" stroke="#6e3f1f" stroke-width="2"/>
    </Rock>
    <Rock y={-64} degrees={7}><Figure who={cast.get(0)} legs={:stork}/></Rock>
  </Slide>
}

pub view Rabbit(cast: [Performer]) {
  <Figure who={cast.get(0)} x={-45} arms={:wave}/>
  <path d="M-9-103L14-120" stroke={cream} stroke-width="3"/>
  <Slide x={50} y={-82} dy={14} seconds={0.7}>
    <path d="M-9-6Q-15-34-6-34Q-1-30-2-8H2Q1-30 6-34Q15-34 9-6Z" fill="white"/>
    <circle r="12" fill="white"/>
    <path d="M-4-2v1M4-2v1M0 4v0" stroke={ink} stroke-width="3" stroke-linecap="round"/>
  </Slide>
  <TopHat x={50} y={-86} turn={180} size={1.7}/>
  <path d="M22-46H78V-40H54V-4H68V0H32V-4H46V-40H22Z" fill={red}/>
}

pub view Rope(cast: [Performer]) {
  <Rock y={-280} degrees={5} seconds={1.4}>
    <path d="M0 0V270" stroke={cream} stroke-width="4" stroke-dasharray="7 1"/>
    <Slide y={150} dy={35} seconds={1.6} phase={0.8}>
      <Figure who={cast.get(0)} x={-20} y={0} arms={:cheer} legs={:stork} turn={-16}/>
    </Slide>
  </Rock>
}

pub view Hats(cast: [Performer]) {
  <Figure who={cast.get(0)} x={-50} arms={:juggle} legs={:wide}/>
  for i in 0..2 {
    <Toss x={-50} y={-76} dx={36} height={105} phase={0.3 + F64(i) * 0.7}>
      <Spin><TopHat/></Spin>
    </Toss>
  }
  <Slide x={95} dx={25}>
    <Figure who={cast.get(1)} arms={:wave} legs={:stride} turn={8}/>
    <TopHat x={45} y={-102} turn={20}/>
  </Slide>
}

pub view Tug(cast: [Performer]) {
  <Slide dx={22} seconds={1.1} phase={0.5}>
    <path d="M-110-67H180" stroke={cream} stroke-width="4" stroke-dasharray="7 1"/>
    <path d="M-18-66h20L-8-42Z" fill={red}/>
    <Figure who={cast.get(0)} x={-115} y={-43} arms={:pull} legs={:wide} turn={-8}/>
    <Figure who={cast.get(1)} x={85} y={-40} arms={:pull} legs={:stride} turn={22} flipped/>
    <Figure who={cast.get(2)} x={155} y={-40} arms={:pull} legs={:stride} turn={22} flipped/>
  </Slide>
}

pub view Plates(cast: [Performer]) {
  <Rock x={-50} degrees={3}>
    <Figure who={cast.get(0)} legs={:stork}/>
    for (x, foot, top) in [(-46, -82, -160), (0, -110, -195), (46, -82, -150)] key x {
      <path d="M{x} {foot}V{top}" stroke={wood} stroke-width="2.5"/>
      <Rock x={x} y={top} degrees={9} seconds={0.2}><Plate/></Rock>
    }
  </Rock>
  <Figure who={cast.get(1)} x={110} arms={:juggle}/>
  <Toss x={110} y={-74} dx={31} height={80} phase={0.3}><Plate/></Toss>
}

pub view Hoop(cast: [Performer]) {
  <Figure who={cast.get(1)} x={-36} arms={:wave} legs={:wide}/>
  <path d="M0-103a14 38 0 0 1 0-76" fill="none" stroke={gold} stroke-width="5"/>
  <Toss y={-30} dx={150} height={112} seconds={1.2} phase={0.7}>
    <Spin seconds={1.2}>
      <Figure who={cast.get(0)} y={0} x={-12} arms={:hips} legs={:tuck} turn={80}/>
    </Spin>
  </Toss>
  <path d="M0-103a14 38 0 0 0 0-76" fill="none" stroke={gold} stroke-width="5"/>
}

pub view Lift(cast: [Performer]) {
  <Figure who={cast.get(0)} arms={:up} legs={:wide}/>
  <Rock y={-120} degrees={4}>
    <Figure who={cast.get(1)} y={-73} arms={:up} legs={:splits} turn={180}/>
  </Rock>
}

pub view Pyramid(cast: [Performer]) {
  <Figure who={cast.get(0)} x={-42} arms={:hips} legs={:wide}/>
  <Figure who={cast.get(1)} x={42} arms={:hips} legs={:wide}/>
  <Rock y={-80} degrees={2}><Figure who={cast.get(2)} arms={:cheer} legs={:wide}/></Rock>
}

pub view Sleeper(cast: [Performer]) {
  <Figure who={cast.get(0)} x={-95} arms={:cheer} legs={:stride} turn={4}/>
  <Slide x={45} y={-115} dy={20} seconds={1.5} phase={0.7}>
    <Figure who={cast.get(1)} y={0} arms={:down} turn={90}/>
    <Rock x={12} degrees={14}>
      <ellipse rx="12" ry="44" fill="none" stroke={gold} stroke-width="3"/>
    </Rock>
  </Slide>
}

view TopHat(x: Int = 0, y: Int = 0, turn: Int = 0, size: F64 = 1.0) {
  <g transform="translate({x} {y}) rotate({turn}) scale({size})">
    <path d="M-17 0V-4H-11V-23H11V-4H17V0Z" fill={iron}/>
    <path d="M-11-7H11" stroke={red} stroke-width="4"/>
  </g>
}

view Plate() {
  <ellipse rx="20" ry="4.5" fill={cream} stroke={teal} stroke-width="2"/>
}
