// The running order, with each act's cast and its advertised share of the ticket.
import ../art/figure { Portrait }
import ../rules/bill { Slot }
import ../rules/show { Turn }
import ../stage
import ../words { money, names }

pub view Poster() {
  <section class="poster" aria-label="Running order">
    <header><h2>"★ Twelve Astounding Acts ★"</h2></header>
    <ol>
      for slot, turn in stage.show.turns key slot {
        <li><Line slot={slot} turn={turn} is_recast={turn != stage.usual_show.turns[slot]}/></li>
      }
    </ol>
    <dl>
      <div><dt>"One ticket"</dt><dd>{money(stage.show.price)}</dd></div>
      <div class.owed={stage.canceled > 0}>
        <dt>"Refund for canceled acts"</dt>
        <dd>{money(stage.show.refund_each())}</dd>
      </div>
    </dl>
  </section>
}

view Line(slot: Slot, turn: Turn, is_recast: Bool) {
  <button
    class="plain"
    class.canceled={turn.is_canceled()}
    aria-current={if slot == stage.spotlight { "true" } else { "false" }}
    on.click={
      stage.spotlight_on(slot)
      // On a phone the ring is above the poster, and not beside it.
      Window.scroll_into_view("ring")
    }
  >
    <span class="number">{slot + 1}</span>
    <span class="title">{turn.act.title}</span>
    if turn.cast is some(cast) {
      if is_recast { <span class="stamp recast">"Recast"</span> }
      <span class="cast" role="img" aria-label={names(cast)}>
        for who in cast { <Portrait who={who}/> }
      </span>
    } else {
      <span class="stamp">"Canceled"</span>
    }
    <span class="share">{money(turn.share)}</span>
  </button>
}
