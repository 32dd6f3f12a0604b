// The night's accounts, which come up when the curtain falls.
import widgets/dialog
import ../game
import ../rules/show { Show, seats }
import ../stage { Receipt }
import ../words { money }

pub view NightReceipt(receipt: Receipt, on.close) {
  live show = receipt.show

  <dialog.AlertDialog class="receipt" aria-label="The night's takings" on.close={on.close()}>
    <header>
      <p>{receipt.town.name}</p>
      <h2>{verdict(@show)}</h2>
    </header>
    <dl>
      <div>
        <dt>"{@show.crowd.with_noun("ticket", "tickets")} at {money(@show.price)}"</dt>
        <dd>{money(@show.sales())}</dd>
      </div>
      for refund in @show.refunds_by_act() {
        <div class="refund">
          <dt>"{refund.act.title}: {@show.crowd} × {money(refund.share)} back"</dt>
          <dd>{money(-refund.total)}</dd>
        </div>
      }
      <div class="total"><dt>"Takings"</dt><dd>{money(@show.takings())}</dd></div>
    </dl>
    <p class="fame">{fame_news(receipt.fame_gained)}</p>
    <button class="primary" autofocus on.click={on.close()}>
      match game.season {
        :touring(_, _) => "On to the next town"
        :winter(_) => "See which training paid off"
        :retired => "Take a bow"
      }
    </button>
  </dialog.AlertDialog>
}

fn verdict(show: Show) -> Str {
  if show.crowd == 0 { return "Nobody came at that price" }
  match show.canceled() {
    0 => if show.crowd == seats { "A sell-out, and an ovation" } else { "A standing ovation" }
    1 => "Warm applause"
    2 | 3 => "Polite applause"
    else => "A queue for refunds"
  }
}

fn fame_news(gained: Int) -> Text {
  if gained == 0 { return "Fame is unchanged." }
  "Fame {if gained > 0 { "rises" } else { "falls" }} by {gained.abs()}."
}
