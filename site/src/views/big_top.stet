// The main screen: the ring, the figures, the company and the running order.
import ../art/figure { Portrait }
import ../art/scene { Apology, Scene }
import ../art/tent { Tent }
import ../game
import ../rules/acts { roles_of }
import ../rules/cover { shortage }
import ../rules/show { Turn }
import ../rules/troupe { Performer }
import ../stage
import ../words { explain, money, names, requirement }
import ./company { Company }
import ./figures { Takings }
import ./managers_note { ManagersNote }
import ./poster { Poster }

pub view BigTop() {
  live turn = stage.show.turns[stage.spotlight]
  live crowd = if stage.is_performing { stage.show.crowd } else { 0 }

  <div class="big-top" class.on-tour={not game.is_winter}>
    <figure class="ring" id="ring">
      <ManagersNote/>
      if @turn.cast is some(cast) {
        <Tent label="{@turn.act.title}, with {names(cast)}" crowd={@crowd}>
          <g class="act" key={@turn.act}><Scene act={@turn.act} cast={cast}/></g>
        </Tent>
      } else {
        <Tent label="{@turn.act.title} is canceled" crowd={@crowd}><Apology/></Tent>
      }
      <Caption turn={@turn} usual={stage.usual_show.turns[stage.spotlight].cast else []}/>
    </figure>
    if game.outlook is some(outlook) { <Takings figures={outlook.figures}/> }
    <Company/>
    <Poster/>
  </div>
}

view Caption(turn: Turn, usual: [Performer]) {
  live roles = roles_of(turn.act)

  <figcaption>
    <h2>{turn.act.title}</h2>
    if turn.cast is some(cast) {
      <ul>
        for i, who in cast key i {
          <li>
            <Portrait who={who}/>
            <div>
              <b>{who.label}</b>
              if usual.get(i) is some(regular) and regular != who {
                <em>" in for {regular.label}"</em>
              }
              <small>{@roles[i].title}</small>
              <small>{requirement(@roles[i])}</small>
            </div>
          </li>
        }
      </ul>
    } else if shortage(@roles, game.circus.troupe, stage.absent) is some(found) {
      <p>"{explain(found)} Each ticket gets {money(turn.share)} back."</p>
    }
  </figcaption>
}
