// Where the circus is on its route, and the button that moves the game on.
import icons { Icon }
import widgets/dialog
import ../game
import ../rules/route { Region, nights_per_tour, towns_of }
import ../screens
import ../stage
import ../words { money }

pub view Itinerary() {
  match game.season {
    :winter(region) => {
      <section class="itinerary">
        <hgroup>
          <h2>"Winter quarters"</h2>
          <p>"Next is tour {Int(region) + 1} of {Region.all.size}: {region.label}"</p>
          <Taste region={region}/>
        </hgroup>
        <Route region={region} night={-1}/>
        <div class="buttons">
          <button disabled={not game.can_undo} on.click={game.undo_last()}>
            <Icon name={icons.undo_2}/> "Undo"
          </button>
          <button class="primary" on.click={await set_out(region)}>
            "Set out on tour" <Icon name={icons.arrow_right}/>
          </button>
        </div>
      </section>
    }
    :touring(region, night) => {
      <section class="itinerary">
        <hgroup>
          <h2>{towns_of(region)[night].name}</h2>
          <p>"Night {night + 1} of {nights_per_tour}, tour {Int(region) + 1}: {region.label}"</p>
          <Taste region={region}/>
        </hgroup>
        <Route region={region} night={night}/>
        <div class="buttons">
          <button on.click={stage.finish_night()}>"Skip to the takings"</button>
          <button class="primary" disabled={stage.is_performing} on.click={raise_curtain()}>
            "Raise the curtain"
          </button>
        </div>
      </section>
    }
    :retired => {}
  }
}

fn set_out(region: Region) {
  circus = copy game.circus
  detail = "Lessons, apparatus and the bill are then fixed for six nights. A ticket will cost {money(circus.bill.price)}, and the towns would think {money(stage.usual_show.worth)} fair. You have {money(circus.cash)} unspent."
  if await dialog.confirm(
    "Set out for {region.label}?",
    detail: detail,
    accept: "Print the posters",
    decline: "Not yet",
  ) {
    stage.clear()
    game.set_out(circus)
    screens.open(:big_top)
  }
}

fn raise_curtain() {
  screens.open(:big_top)
  stage.raise_curtain()
}

view Taste(region: Region) {
  <p class="taste">"They love {region.taste.name} acts there."</p>
}

// The size of a town's dot shows its turnout.
view Route(region: Region, night: Int) {
  <ol aria-label="Route">
    for i, town in towns_of(region) key i {
      <li class.played={i < night} aria-current={if i == night { "step" } else { "false" }}>
        <span class="dot" style.--size="{F64(town.turnout).sqrt() * 1.5}px"></span>
        <b>{town.name}</b>
        <small>"turnout {town.turnout}"</small>
      </li>
    }
  </ol>
}
