// The price of a ticket, with a forecast of what each price would bring in.
import ../game
import ../rules/bill { Price, highest_price, lowest_price }
import ../rules/forecast { Forecast, forecast }
import ../stage
import ../words { money, price_tag }

const step = 10
const chart_width = 320
const chart_height = 110

// A finger that has strayed by no more pixels than this may still be tapping.
const tap_radius = 10.0

// What's being done to the slider. The browser moves the thumb as soon as a finger lands, and may
// go on moving it while the page scrolls, so not every move is a choice of price.
type Grip = free | pressed(x: F64, y: F64) | sliding | scrolling

live worth = stage.usual_show.worth
live fair_price = in_range(@worth / step * step)

// Nobody comes at twice what the ticket is worth, so the scale needn't go further.
live top_price = in_range(max(2 * @fair_price, game.circus.bill.price))

fn in_range(cents: Int) -> Price { cents.clamp(lowest_price, highest_price) }

fn forecast_at(price: Price) -> Forecast {
  forecast(price, @worth, game.circus.region(), game.circus.fame)
}

pub view Pricing() {
  // Where the slider is being held. A price is only saved, as one step to undo, when it's let go.
  var held: Int? = none
  var grip = Grip.free

  live price = in_range(@held else game.circus.bill.price)
  live expected = forecast_at(@price)

  fn let_go() {
    if @held is some(cents) { game.set_price(in_range(cents)) }
    @held = none
    @grip = :free
  }

  fn give_way_to_scrolling() {
    @held = none
    @grip = :scrolling
  }

  // The way that a finger sets off tells a scroll from a drag. The browser goes by the same rule,
  // but doesn't say so in time for a flick.
  fn follow(event: PointerEvent) {
    :pressed(x, y) = @grip else return
    (across, along) = ((event.client_y - y).abs(), (event.client_x - x).abs())
    if max(across, along) <= tap_radius { return }
    if across > along { give_way_to_scrolling() } else { @grip = :sliding }
  }

  // The slider would capture the pointer if it heard the moves as well as the press.
  <section class="pricing sheet" on.pointermove={if event.touch { follow(event) }}>
    <header><h2>"Ticket price"</h2> <output>{money(@price)}</output></header>
    <SalesCurve price={@price}/>
    <input
      type="range"
      aria-label="Ticket price"
      aria-valuetext={money(@price)}
      min={lowest_price}
      max={@top_price}
      step={step}
      disabled={not game.is_winter}
      value={Int(@price)}
      on.pointerdown={@grip = :pressed(event.client_x, event.client_y)}
      // A finger that lands while the page is already scrolling sends no pointer events.
      on.touchstart={if @grip is :free { give_way_to_scrolling() }}
      on.pointercancel={if event.touch { give_way_to_scrolling() } else { @held = none }}
      on.input={if @grip is not :scrolling { @held = value }}
      on.change={let_go()}
      // A drag that ends where it began sends no change.
      on.pointerup={let_go()}
      on.touchend={let_go()}
      on.touchcancel={let_go()}
      on.blur={@held = none}
    />
    <dl>
      <div><dt>"The towns think it's worth"</dt><dd>{money(@worth)}</dd></div>
      <div><dt>"Tickets in six nights"</dt><dd>{@expected.tickets.with_commas()}</dd></div>
      <div><dt>"Sales"</dt><dd>{money(@expected.sales)}</dd></div>
    </dl>
    <p>
      "That's with everybody fit, and fame as it is now. A cheaper ticket brings a bigger crowd, which spreads your fame."
    </p>
    <button
      disabled={not game.is_winter or @price == @fair_price}
      on.click={game.set_price(@fair_price)}
    >
      "Charge {money(@fair_price)}"
    </button>
  </section>
}

view SalesCurve(price: Price) {
  live prices =
    List.filled_by(41, i => in_range(lowest_price + (@top_price - lowest_price) * i / 40))
  live peak = max(@prices.map(it => forecast_at(it).sales).max() else 0, 1)

  fn x_of(cents: Price) -> Int {
    (cents - lowest_price) * chart_width / max(@top_price - lowest_price, 1)
  }

  fn y_of(cents: Price) -> Int {
    chart_height - forecast_at(cents).sales * (chart_height - 10) / @peak
  }

  <svg
    viewBox="-8 0 {chart_width + 16} {chart_height + 18}"
    role="img"
    aria-label="Sales at each price"
  >
    <polygon points="0,{chart_height} {@prices.map(it => "{x_of(it)},{y_of(it)}").join(" ")} {chart_width},{chart_height}"/>
    <line x1={x_of(price)} x2={x_of(price)} y1={y_of(price)} y2={chart_height}/>
    <circle cx={x_of(price)} cy={y_of(price)} r="5"/>
    <text y="10">"Sales"</text>
    <text y={chart_height + 14}>{price_tag(lowest_price)}</text>
    <text x={chart_width} y={chart_height + 14} text-anchor="end">{price_tag(@top_price)}</text>
  </svg>
}
