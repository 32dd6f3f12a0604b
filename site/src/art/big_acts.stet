// The acts that need apparatus. In each, `cast` follows the order of the roles.
import ../rules/troupe { Performer }
import ./figure { Figure }
import ./motion { Rock, Slide, Spin, Toss }
import ./paints { cream, gold, ink, iron, red, steel, teal, wood }

pub view Passing(cast: [Performer]) {
  <Figure who={cast.get(0)} x={-110} arms={:juggle} legs={:wide}/>
  <Figure who={cast.get(1)} x={110} arms={:juggle} legs={:wide}/>
  <Clubs dx={80} height={85} count={5}/>
}

pub view Storm(cast: [Performer]) {
  <Figure who={cast.get(0)} arms={:juggle} legs={:wide}/>
  <Figure who={cast.get(1)} x={-180} arms={:juggle} legs={:stride}/>
  <Figure who={cast.get(2)} x={180} arms={:juggle} legs={:stride} flipped/>
  <Clubs x={-90} dx={58} height={70} count={3}/>
  <Clubs x={90} dx={58} height={70} count={3}/>
  <Clubs dx={150} height={160} count={7}/>
}

view Clubs(x: Int = 0, dx: Int, height: Int, count: Int) {
  for i in 0..count {
    <Toss
      x={x}
      y={-78}
      dx={dx}
      height={height}
      seconds={1.0}
      phase={0.15 + 2.0 * F64(i) / F64(count)}
    >
      <Spin seconds={0.5}>
        <g transform="rotate({i * 70})">
          <path d="M-1.5 17V2Q-7-8-3-17H3Q7-8 1.5 2V17Z" fill={cream}/>
          <path d="M-5-8H5" stroke={if i % 2 == 0 { red } else { teal }} stroke-width="6"/>
        </g>
      </Spin>
    </Toss>
  }
}

pub view Waltz(cast: [Performer]) {
  <Slide dx={60} seconds={1.8} phase={0.9}>
    <Rider who={cast.get(0)} x={-48}/>
    <Rider who={cast.get(1)} x={48}/>
  </Slide>
}

pub view Chase(cast: [Performer]) {
  <Toss x={10} y={-50} dx={0} height={110} phase={0.3}>
    <Figure who={cast.get(2)} y={0} arms={:cheer} legs={:splits}/>
  </Toss>
  <Slide dx={70} seconds={1.0} phase={0.5}>
    <Rider who={cast.get(1)} x={-115}/>
    <Figure who={cast.get(0)} x={125} arms={:cheer} legs={:stork} turn={16}/>
    for link in 0..5 {
      <ellipse cx={84 - link * 15} cy={-115 + link % 2 * 4} rx="8" ry="4" fill={red}/>
    }
  </Slide>
}

view Rider(who: Performer?, x: Int) {
  <Rock x={x} y={-24} degrees={6}>
    <Spin>
      <circle r="22" fill="none" stroke={ink} stroke-width="5"/>
      <path d="M-20 0H20M0-20V20M-14-14L14 14M-14 14L14-14" stroke={steel}/>
    </Spin>
    <path d="M0 0V-44M-10-44H10" stroke={steel} stroke-width="4"/>
    <Figure who={who} y={-52} legs={:pedal}/>
  </Rock>
}

pub view Silks(cast: [Performer]) {
  <Rock x={-75} y={-280} degrees={7} seconds={1.5}>
    <Silk color={red}/>
    <Figure who={cast.get(0)} y={115} arms={:up} legs={:splits}/>
  </Rock>
  <Rock x={75} y={-280} degrees={-7} seconds={1.5}>
    <Silk color={teal}/>
    <Figure who={cast.get(1)} y={150} legs={:stork} turn={180}/>
  </Rock>
}

view Silk(color: Literal) {
  <path
    d="M-3 0Q-34 50-8 120T-22 262M3 0Q34 50 8 120T22 262"
    fill="none"
    stroke={color}
    stroke-width="9"
  />
}

pub view Sawing(cast: [Performer]) {
  <Figure who={cast.get(0)} y={-52} arms={:cheer}/>
  <Rock x={38} y={-113} degrees={14} seconds={0.3}>
    <path d="M0-7L68-12V-4l-6 6-5-5-6 6-5-5-6 6-5-5-6 6-5-5-6 6-5-5-6 6L0 5Z" fill={steel}/>
    <rect x="-8" y="-9" width="14" height="16" rx="4" fill={wood}/>
  </Rock>
  <Slide x={-70} dx={-14}>
    <Figure who={cast.get(1)} x={-6} y={-52} arms={:down} legs={:tuck} turn={-90}/>
    <HalfCabinet/>
  </Slide>
  <Slide x={70} dx={14}>
    <Rock x={30} y={-52} degrees={4} seconds={0.2}>
      <g transform="scale(0.85)"><Figure who={cast.get(2)} y={0} x={5} arms={:down} turn={-90}/></g>
    </Rock>
    <HalfCabinet/>
  </Slide>
}

view HalfCabinet() {
  <path d="M-30-26V0M30-26V0" stroke={steel} stroke-width="4"/>
  <rect x="-40" y="-79" width="80" height="54" fill={red} stroke={gold} stroke-width="4"/>
  <path d="M0-68l4 11h12l-9 7 3 12-10-7-10 7 3-12-9-7h12Z" fill={gold}/>
}

pub view Teeterboard(cast: [Performer]) {
  <path d="M-105 0L-85-24L-65 0Z" fill={red}/>
  <Rock x={-85} y={-26} degrees={14} seconds={0.6}>
    <rect x="-90" y="-4" width="180" height="7" fill={gold}/>
    <Figure who={cast.get(1)} x={-68} y={-51} arms={:cheer}/>
  </Rock>
  <Figure who={cast.get(2)} x={150} arms={:up} legs={:wide}/>
  <Toss x={60} y={-90} dx={75} height={115} seconds={1.2} phase={0.5}>
    <Spin seconds={0.6}>
      <Figure who={cast.get(0)} y={-14} arms={:hips} legs={:tuck} turn={150}/>
    </Spin>
  </Toss>
}

pub view Wire(cast: [Performer]) {
  <Tower x={-225} height={135}/>
  <Tower x={225} height={135}/>
  <path d="M-225-135H225" stroke={steel} stroke-width="2"/>
  <Slide y={-136} dx={45} seconds={2.5} phase={1.2}>
    <Rock x={65}>
      <Figure who={cast.get(0)} arms={:juggle} legs={:stork}/>
      <path d="M-95-60Q0-79 95-60" fill="none" stroke={gold} stroke-width="3"/>
    </Rock>
    <Rock x={-95} degrees={-6}>
      <Figure who={cast.get(1)} arms={:wave}/>
      <path d="M36-100V-122" stroke={cream} stroke-width="2"/>
      <path d="M14-116Q36-142 58-116Z" fill={red}/>
    </Rock>
  </Slide>
}

view Tower(x: Int, height: Int) {
  <g transform="translate({x} {-height})" stroke={steel}>
    <path d="M-8 0V{height}M8 0V{height}" stroke-width="2.5"/>
    <path d="M0 0V{height}" stroke-width="16" stroke-dasharray="2 12"/>
    <path d="M-22 2H22" stroke={red} stroke-width="6"/>
  </g>
}

pub view Trapeze(cast: [Performer]) {
  <path
    d="M-200 0V-52Q0 10 200-52V0V-52Q0-40-200-52Z"
    fill={cream}
    fill-opacity="0.15"
    stroke={steel}
    stroke-width="2"
  />
  <Rock x={-165} y={-285} degrees={24} seconds={1.1}>
    <Swing/>
    <Figure who={cast.get(2)} y={142} arms={:up} legs={:stride}/>
  </Rock>
  <Rock x={165} y={-285} degrees={-24} seconds={1.1}>
    <Swing/>
    <Figure who={cast.get(1)} y={108} arms={:up} turn={180}/>
  </Rock>
  <Toss y={-135} dx={80} height={65} seconds={1.1} phase={0.5}>
    <Spin seconds={1.1}><Figure who={cast.get(0)} x={-12} y={0} arms={:cheer} turn={75}/></Spin>
  </Toss>
}

view Swing() {
  <path d="M-28 0V70M28 0V70" stroke={cream} stroke-width="1.5"/>
  <path d="M-32 70H32" stroke={gold} stroke-width="5" stroke-linecap="round"/>
}

pub view Cannon(cast: [Performer]) {
  <Figure who={cast.get(2)} x={195} arms={:cheer} legs={:wide}/>
  <Toss x={35} y={-100} dx={125} height={120} seconds={1.3} phase={0.6} is_one_way>
    <Rock degrees={18}><Figure who={cast.get(0)} y={0} arms={:up} turn={85}/></Rock>
  </Toss>
  <Slide x={-85} y={-118} dx={5} dy={-5} seconds={0.5}>
    <path
      d="M-12 14a14 14 0 1 1 4-26a16 16 0 1 1 28 8a13 13 0 1 1-12 20Z"
      fill={cream}
      opacity="0.85"
    />
  </Slide>
  <g transform="translate(-150 -42) rotate(-45)">
    <path d="M-20-27L85-21V21L-20 27A27 27 0 0 1-20-27Z" fill={red}/>
    <path d="M85-25V25M30-25V25" stroke={gold} stroke-width="8"/>
  </g>
  <circle cx="-145" cy="-24" r="23" fill={wood} stroke={gold} stroke-width="5"/>
  <circle cx="-145" cy="-24" r="5" fill={gold}/>
  <Figure who={cast.get(1)} x={-228} arms={:reach} legs={:stork}/>
}

pub view Ring(cast: [Performer]) {
  <Rock x={195} y={-280} degrees={10} seconds={1.3}>
    <path d="M0 0V75" stroke={cream} stroke-width="2"/>
    <Figure who={cast.get(3)} x={-20} y={145} arms={:up} legs={:splits}/>
  </Rock>
  <Figure who={cast.get(0)} x={-140} y={-30} arms={:pull} legs={:stride} turn={10}/>
  <Spin x={-18} y={-60} seconds={3.0}>
    <circle r="76" fill="none" stroke={iron} stroke-width="10"/>
    <circle r="77" fill="none" stroke={steel} stroke-width="6"/>
    <circle
      r="77"
      fill="none"
      stroke={gold}
      stroke-width="4"
      stroke-linecap="round"
      stroke-dasharray="0 20.16"
    />
    <g transform="scale(1.12)">
      <Figure who={cast.get(2)} x={-4} y={8} arms={:cheer} legs={:wide} turn={25}/>
    </g>
  </Spin>
  <Rock x={-18} y={-140} degrees={6}><Figure who={cast.get(1)} legs={:stride}/></Rock>
}
