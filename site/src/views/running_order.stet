// Arranging the bill: the order of its acts, and beside that the price of a ticket.
import extra/sortable { Sortable }
import ../art/figure { Portrait }
import ../game
import ../rules/acts { Act }
import ../rules/bill { Slot, placing }
import ../rules/cover { indispensable }
import ../words { money, names }
import ./pricing { Pricing }

pub view RunningOrder() {
  <p class="lead">
    if game.is_winter {
      "Drag the acts into order. The opener and the finale count for more, so they also cost more to cancel."
    } else {
      "The posters are printed, so the bill and the price can only change in winter quarters."
    }
  </p>
  <div class="arranging">
    <section class="order sheet">
      <header aria-hidden="true">
        <span>"Act"</span> <span>"Can't do without"</span> <span>"Share"</span>
      </header>
      if game.is_winter {
        <Sortable
          items={game.circus.bill.acts}
          id={act => act}
          name={act => act.title}
          label="The bill"
          on.move={game.move_act(value.from.index, value.to.index)}
        >
          view row(act) { <Entry act={act}/> }
        </Sortable>
      } else {
        <ul aria-label="The bill">
          for act in game.circus.bill.acts { <li><Entry act={act}/></li> }
        </ul>
      }
    </section>
    <Pricing/>
  </div>
}

view Entry(act: Act) {
  live bill = game.circus.bill
  live vital = indispensable(act, game.circus.troupe)

  slot = @bill.acts.find(act) else return

  <div class="entry {act.name}">
    <b>{act.title}</b>
    <span class="tags">
      <small>"{act.lead_skill().label}, draw {money(act.draw)}"</small>
      <Tags slot={slot} is_favorite={act.lead_skill() == game.circus.region().taste}/>
    </span>
    if @vital.is_empty() {
      <small class="vital covered">"Covered"</small>
    } else {
      <span class="vital" role="img" aria-label="Can't do without {names(@vital)}">
        for who in @vital { <Portrait who={who}/> }
      </span>
    }
    <span class="share">{money(@bill.shares()[slot])}</span>
  </div>
}

view Tags(slot: Slot, is_favorite: Bool) {
  match placing(slot) {
    :opener => <span class="tag">"Opener ×1½"</span>
    :finale => <span class="tag">"Finale ×2"</span>
    :ordinary => {}
  }
  if is_favorite { <span class="tag favorite">"Local taste ×1½"</span> }
  if game.circus.bill.is_repetitive(slot) { <span class="tag dull">"Same skill again ×½"</span> }
}
