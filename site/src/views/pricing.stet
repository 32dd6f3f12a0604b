// The price of a ticket, with a forecast of what each price would bring in.
import ../game
import ../rules/bill { Price, highest_price, lowest_price }
import ../rules/forecast { Forecast, forecast }
import ../stage
import ../words { money, price_tag }

const step = 10
const chart_width = 320
const chart_height = 110

live worth = stage.usual_show.worth
live fair_price = in_range(@worth / step * step)

// Nobody comes at twice what the ticket is worth, so the scale needn't go further.
live top_price = in_range(max(2 * @fair_price, game.circus.bill.price))

fn in_range(cents: Int) -> Price { cents.clamp(lowest_price, highest_price) }

fn forecast_at(price: Price) -> Forecast {
  forecast(price, @worth, game.circus.region(), game.circus.fame)
}

pub view Pricing() {
  // Where the slider is being held. A price is only saved, as one step to undo, when it's let go.
  var held: Int? = none

  live price = in_range(@held else game.circus.bill.price)
  live expected = forecast_at(@price)

  <section class="pricing sheet">
    <header><h2>"Ticket price"</h2> <output>{money(@price)}</output></header>
    <SalesCurve price={@price}/>
    <input
      type="range"
      aria-label="Ticket price"
      aria-valuetext={money(@price)}
      min={lowest_price}
      max={@top_price}
      step={step}
      disabled={not game.is_winter}
      value={Int(@price)}
      on.input={@held = value}
      on.change={
        game.set_price(in_range(value))
        @held = none
      }
      on.blur={@held = none}
    />
    <dl>
      <div><dt>"The towns think it's worth"</dt><dd>{money(@worth)}</dd></div>
      <div><dt>"Tickets in six nights"</dt><dd>{@expected.tickets.with_commas()}</dd></div>
      <div><dt>"Sales"</dt><dd>{money(@expected.sales)}</dd></div>
    </dl>
    <p>
      "That's with everybody fit, and fame as it is now. A cheaper ticket brings a bigger crowd, which spreads your fame."
    </p>
    <button
      disabled={not game.is_winter or @price == @fair_price}
      on.click={game.set_price(@fair_price)}
    >
      "Charge {money(@fair_price)}"
    </button>
  </section>
}

view SalesCurve(price: Price) {
  live prices =
    List.filled_by(41, i => in_range(lowest_price + (@top_price - lowest_price) * i / 40))
  live peak = max(@prices.map(it => forecast_at(it).sales).max() else 0, 1)

  fn x_of(cents: Price) -> Int {
    (cents - lowest_price) * chart_width / max(@top_price - lowest_price, 1)
  }

  fn y_of(cents: Price) -> Int {
    chart_height - forecast_at(cents).sales * (chart_height - 10) / @peak
  }

  <svg
    viewBox="-8 0 {chart_width + 16} {chart_height + 18}"
    role="img"
    aria-label="Sales at each price"
  >
    <polygon points="0,{chart_height} {@prices.map(it => "{x_of(it)},{y_of(it)}").join(" ")} {chart_width},{chart_height}"/>
    <line x1={x_of(price)} x2={x_of(price)} y1={y_of(price)} y2={chart_height}/>
    <circle cx={x_of(price)} cy={y_of(price)} r="5"/>
    <text y="10">"Sales"</text>
    <text y={chart_height + 14}>{price_tag(lowest_price)}</text>
    <text x={chart_width} y={chart_height + 14} text-anchor="end">{price_tag(@top_price)}</text>
  </svg>
}
