// A bar for each night's ticket sales, with the part that was refunded on top.
import page
import ../art/figure { costume }
import ../game
import ../rules/circus { Night }
import ../rules/route { Region, nights_per_tour }
import ../rules/troupe { Performer }
import ../words { money, names, price_tag }

const width = 1196
const left = 56
const floor = 150
const plot_height = 140
const night_width = 34
const tour_width = 228

const round_amounts: List<Int> = [
  500_00, 1_000_00, 2_000_00, 4_000_00, 6_000_00, 10_000_00, 16_000_00, 24_000_00,
]

live most_sales = game.nights.map(night => night.show.sales()).max() else 0
live scale = round_amounts.first_where(amount => amount >= @most_sales) else @most_sales
live ticks = [0, @scale / 2, @scale]

fn height_of(cents: Int) -> F64 { F64(cents * plot_height) / F64(@scale) }

pub view TakingsChart() {
  // Where the chart has to scroll, it opens on the latest night, with the rest of that tour.
  task show_the_latest_night {
    restart on game.nights.size

    await next_draw()
    latest = game.nights.last() else return
    window = page.rect("#takings-chart") else return
    drawing = page.rect("#takings-chart .drawing") else return
    tour_end = left + (Int(latest.region) + 1) * tour_width
    hidden = F64(tour_end) / F64(width) * drawing.width - window.width
    Window.scroll("takings-chart", hidden.to_int_clamped(0, Int.max_value()), 0)
  }

  <div id="takings-chart" class="scroller" tabindex="0" role="group" aria-label="Takings by night">
    <div class="drawing"><Axis/> <Plot/></div>
  </div>
  <p class="key">
    <span class="kept-key tour-3">"Takings"</span>
    <span class="refunded-key">"Refunded"</span>
  </p>
  <p class="key">
    "Who was off:"
    for who in Performer.all { <span class="absent-key {costume(who)}">{who.label}</span> }
  </p>
}

// This is a picture of its own, so that it stays in view as the nights scroll under it.
view Axis() {
  <svg class="amounts" viewBox="0 0 {left} 190" style.flex-grow={left} aria-hidden="true">
    for amount in @ticks {
      y = F64(floor) - height_of(amount)
      <text class="axis" x={left - 6} y={y + 4.0} text-anchor="end">{price_tag(amount)}</text>
    }
  </svg>
}

view Plot() {
  <svg
    viewBox="{left} 0 {width - left} 190"
    style.flex-grow={width - left}
    role="img"
    aria-label="A chart of the nights in the ledger below"
  >
    for amount in @ticks {
      y = F64(floor) - height_of(amount)
      <line x1={left} x2={width} y1={y} y2={y}/>
    }
    for region in Region.all {
      <text
        class="region"
        x={left + Int(region) * tour_width + tour_width / 2}
        y="186"
        text-anchor="middle"
      >
        {region.label}
      </text>
    }
    for i, night in game.nights key i {
      <Bar
        night={night}
        x={left + 14 + i / nights_per_tour * tour_width + i % nights_per_tour * night_width}
      />
    }
  </svg>
}

view Bar(night: Night, x: Int) {
  live kept = height_of(night.show.takings())
  live refunded = height_of(night.show.refunds())

  <g
    class="night tour-{Int(night.region) + 1}"
    transform="translate({x} {floor})"
    data-tip={summary(night)}
  >
    <rect class="kept" y={-@kept} width="28" height={@kept}/>
    <rect class="refunded" y={-@kept - @refunded} width="28" height={@refunded}/>
    for i, who in night.absent key i {
      <circle class={costume(who)} cx={5 + i % 3 * 9} cy={8 + i / 3 * 9} r="4"/>
    }
  </g>
}

fn summary(night: Night) -> Text {
  off = if night.absent.is_empty() { "" } else { ", without {names(night.absent)}" }
  "{night.town.name}{off}: {money(night.show.takings())} taken, {money(night.show.refunds())} refunded"
}
