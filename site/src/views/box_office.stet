// The accounts: what each night took, and which training paid off.
import ../game
import ../rules/payoff { payoffs }
import ../words { money, price_tag }
import ./ledger { Ledger }
import ./takings_chart { TakingsChart }
import ./training { Training }

live shows = game.nights.map(night => night.show)

pub view BoxOffice() {
  live judged = payoffs(game.circus)
  live fees = @judged.sum(it => it.lesson.fee())
  live earned = @judged.sum(it => it.credit.earned())

  <div class="box-office">
    <section class="sheet">
      <header>
        <h2>"Night by night"</h2>
        <dl class="totals">
          <div><dt>"Ticket sales"</dt><dd>{money(@shows.sum(show => show.sales()))}</dd></div>
          <div><dt>"Refunds"</dt><dd>{money(@shows.sum(show => show.refunds()))}</dd></div>
          <div><dt>"Takings"</dt><dd>{money(game.takings)}</dd></div>
        </dl>
      </header>
      if game.nights.is_empty() {
        <p>"Nothing has been sold yet. Each night's takings and refunds will be drawn here."</p>
      } else {
        <TakingsChart/>
      }
    </section>
    <section class="sheet">
      <header>
        <h2>"Which training paid off?"</h2>
        <dl class="training-totals">
          <div><dt>"Lessons cost"</dt><dd>{price_tag(@fees)}</dd></div>
          <div><dt>"Lessons earned"</dt><dd>{money(@earned)}</dd></div>
        </dl>
      </header>
      <p>
        "The lessons share whatever each night took beyond what the first day's troupe would have taken. A saved act's refunds go to the stars that its cast needed, and bigger crowds to the stars used in the acts that gained star power, in proportion to their fees."
      </p>
      <Training payoffs={@judged}/>
    </section>
    <section class="sheet">
      <h2>"The ledger"</h2>
      <Ledger/>
    </section>
  </div>
}
