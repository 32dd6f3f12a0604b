// The end of the game, and the way to begin another.
import ../art/scene { CurtainCall }
import ../art/tent { Tent }
import ../game
import ../rules/bill { bill_size }
import ../rules/rank { Rank, rank_for }
import ../rules/show { seats }
import ../screens
import ../stage
import ../starting_over
import ../words { money, price_tag }

pub view Farewell() {
  <div class="farewell">
    <Tent label="The company takes a bow" crowd={seats}><CurtainCall/></Tent>
    // The rank mustn't show behind the last night's receipt.
    if stage.receipt is none { <Reputation/> }
  </div>
}

view Reputation() {
  live rank = rank_for(game.takings)
  live billed = game.nights.size * bill_size
  live given = @billed - game.nights.sum(night => night.show.canceled())
  live tickets = game.nights.sum(night => night.show.crowd)

  <section>
    <p>"After five tours, you're remembered as"</p>
    <h2>{@rank.title}</h2>
    <p class="record">
      "You sold {@tickets.with_commas()} tickets, gave {@given} of the {@billed} acts that you advertised, and took {money(game.takings)}."
    </p>
    <ol>
      for step in Rank.all.reversed() {
        <li class.reached={step == @rank}>
          <span>{step.title}</span> <span>{price_tag(step.takings)}</span>
        </li>
      }
    </ol>
    <button on.click={screens.open(:box_office)}>"See which training paid off"</button>
    <button class="primary" on.click={starting_over.ask()}>"Start a new circus"</button>
  </section>
}
