// The acts that could be added to the bill, and the apparatus that they need.
import widgets/dialog
import ../art/scene { Scene }
import ../art/tent { Tent }
import ../game
import ../rules/acts { Act, roles_of }
import ../rules/bill { Bill }
import ../rules/casting { best_cast }
import ../rules/cover { shortage }
import ../rules/strain { rested }
import ../words { explain, money, price_tag, requirement }
import ./refusable_button { RefusableButton }

// The acts of the first bill are only listed once they've been dropped.
live first_acts = Bill().acts

live on_offer = Act.all.filter(act => not @first_acts.has(act))
  + @first_acts.filter(act => not game.circus.bill.acts.has(act))

pub view Catalog() {
  var incoming: Act? = none

  <p class="lead">
    if game.is_winter {
      "An act can go on the bill once you own its apparatus and the company can cast it. Its draw is what it adds to the worth of a ticket."
    } else {
      "Apparatus is only bought, and the bill only changed, in winter quarters."
    }
  </p>
  <ul class="catalog">
    for act in @on_offer { <Offer act={act} on.choose={@incoming = act}/> }
  </ul>
  if @incoming is some(act) { <Replacement act={act} on.close={@incoming = none}/> }
}

view Offer(act: Act, on.choose) {
  live roles = roles_of(act)
  live apparatus = act.apparatus

  <li class="offer sheet {act.name}">
    <Tent label={act.title} crowd={0}>
      <Scene act={act} cast={best_cast(@roles, game.circus.troupe, [], rested) else []}/>
    </Tent>
    <header><h2>{act.title}</h2> <span class="draw">"Draw {money(act.draw)}"</span></header>
    <p class="needs">
      for i, role in @roles key i { <span>{requirement(role)}</span> }
    </p>
    if shortage(@roles, game.circus.troupe, []) is some(found) {
      <p class="lack">{explain(found)}</p>
    }
    if game.circus.bill.acts.has(act) {
      <p class="billed">"✓ On the bill"</p>
    } else if game.circus.owned.has(@apparatus) {
      <RefusableButton
        class="primary"
        aria-label="Put {act.title} on the bill"
        refusal={game.circus.why_not_bill(act)}
        on.click={on.choose()}
      >
        "Put on the bill"
      </RefusableButton>
    } else {
      <RefusableButton
        refusal={game.circus.why_not_buy(@apparatus)}
        on.click={game.buy(@apparatus)}
      >
        "Buy the {@apparatus.label}, {price_tag(@apparatus.price)}"
      </RefusableButton>
    }
  </li>
}

// The bill always has twelve acts, so one has to make way.
view Replacement(act: Act, on.close) {
  <dialog.AlertDialog aria-label="Choose an act to drop" on.close={on.close()}>
    <h2>"Which act makes way for {act.title}?"</h2>
    <div class="outgoing">
      for slot, billed in game.circus.bill.acts key billed {
        <button
          aria-label="Drop {billed.title}"
          on.click={
            game.put_on_bill(slot, act)
            on.close()
          }
        >
          <b>"{slot + 1}. {billed.title}"</b>
          <small>"{billed.lead_skill().label}, draw {money(billed.draw)}"</small>
        </button>
      }
    </div>
    <footer><button class="ghost" on.click={on.close()}>"Keep the bill as it is"</button></footer>
  </dialog.AlertDialog>
}
