// The accounts: what each night took, and which training paid off.
import ../game
import ../words { money }
import ./ledger { Ledger }
import ./takings_chart { TakingsChart }
import ./training { Training }

live shows = game.nights.map(night => night.show)

pub view BoxOffice() {
  <div class="box-office">
    <section class="sheet">
      <header>
        <h2>"Night by night"</h2>
        <dl class="totals">
          <div><dt>"Ticket sales"</dt><dd>{money(@shows.sum(show => show.sales()))}</dd></div>
          <div><dt>"Refunds"</dt><dd>{money(@shows.sum(show => show.refunds()))}</dd></div>
          <div><dt>"Takings"</dt><dd>{money(game.takings)}</dd></div>
        </dl>
      </header>
      if game.nights.is_empty() {
        <p>"Nothing has been sold yet. Each night's takings and refunds will be drawn here."</p>
      } else {
        <TakingsChart/>
      }
    </section>
    <section class="sheet">
      <h2>"Which training paid off?"</h2>
      <p>
        "Every night is staged again without the lessons, with the same bill, price, fame and absences, and they're credited with the difference. So two people who are both needed for an act each get the credit, and two spare understudies get none."
      </p>
      <Training/>
    </section>
    <section class="sheet">
      <h2>"The ledger"</h2>
      <Ledger/>
    </section>
  </div>
}
