// The four movements that every act is made of. Each puts its children at (x, y) and moves them
// about that point. `phase` starts a movement that many seconds in.

// Goes back and forth, by as much as dx and dy on either side.
pub view Slide(
  x: Int = 0,
  y: Int = 0,
  dx: Int = 0,
  dy: Int = 0,
  seconds: F64 = 1.0,
  phase: F64 = 0.0,
  children: view(),
) {
  <g transform="translate({x} {y})">
    <g
      class="slide"
      style.--dx="{dx}px"
      style.--dy="{dy}px"
      style.animation-duration="{seconds}s"
      style.animation-delay="{-phase}s"
    >
      children()
    </g>
  </g>
}

pub view Rock(x: Int = 0, y: Int = 0, degrees: Int = 5, seconds: F64 = 0.8, children: view()) {
  <g transform="translate({x} {y})">
    <g
      class="rock"
      style.--angle="{degrees}deg"
      style.animation-duration="{seconds}s"
      style.animation-delay="{-seconds / 3.0}s"
    >
      children()
    </g>
  </g>
}

pub view Spin(x: Int = 0, y: Int = 0, seconds: F64 = 1.0, children: view()) {
  <g transform="translate({x} {y})">
    <g class="spin" style.animation-duration="{seconds}s">children()</g>
  </g>
}

// Flies in an arc from `dx` on the left to `dx` on the right, and back again unless it's one-way.
pub view Toss(
  x: Int = 0,
  y: Int = 0,
  dx: Int,
  height: Int,
  seconds: F64 = 0.8,
  phase: F64 = 0.0,
  is_one_way: Bool = false,
  children: view(),
) {
  <g transform="translate({x} {y})">
    <g
      class="slide steady"
      class.one-way={is_one_way}
      style.--dx="{dx}px"
      style.--dy="0px"
      style.animation-duration="{seconds}s"
      style.animation-delay="{-phase}s"
    >
      <g
        class="rise"
        style.--dy="{-height}px"
        style.animation-duration="{seconds / 2.0}s"
        style.animation-delay="{-phase}s"
      >
        children()
      </g>
    </g>
  </g>
}
