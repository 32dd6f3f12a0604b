// A row for each lesson, with what it cost and what it has earned. On a phone a row is folded to
// its name, verdict and profit, and a tap unfolds the rest. On a wider screen, only the amounts
// behind its bar are folded away.
import fields
import extra/data_table
import ../art/figure { Portrait }
import ../rules/payoff { Payoff, Verdict }
import ../words { money, ordinal, price_tag }
import ./folding { Arrow, FoldingButton, folding }

// `position` is where the row's Payoff is in `payoffs`.
data Row {
  position: Int,
  name: Text,
  fees: Int,
  drawn: Int,
  refunds_saved: Int,
  acts_saved: Int,
  profit: Int,
}

pub Row is fields.Fields

pub view Training(payoffs: [Payoff]) {
  live folds = folding()
  live rows = List.filled_by(payoffs.size, i => row_for(i, payoffs[i]))
  live columns = [
    data_table.column("name", "Training", width: 280),
    data_table.column("fees", "Fees", width: 90, cell_class: "detail"),
    data_table.column("drawn", "Bigger crowds", width: 140, cell_class: "detail"),
    data_table.column("refunds_saved", "Refunds saved", width: 140, cell_class: "detail"),
    data_table.column("acts_saved", "Acts saved", width: 115, cell_class: "detail"),
    data_table.column("profit", "Profit", width: 125, cell_class: "card-top"),
    data_table.column(
      "by_tour",
      "Earnings by tour, against fees",
      width: 310,
      cell_class: "detail",
      has_data: false,
    ),
  ]
  live table =
    data_table.table(@rows, row => row.name, @columns, default_sort: "-profit", is_paged: false)

  <data_table.Table
    table={@table}
    label="Training"
    class="training"
    empty="Nobody has had a lesson yet."
  >
    view cell(row, field) {
      payoff = payoffs.get(row.position) else return
      match field {
        "name" => <Heading payoff={payoff} name={row.name} folds={@folds}/>
        "fees" => "{price_tag(row.fees)}"
        "drawn" => "{money(row.drawn)}"
        "refunds_saved" => "{money(row.refunds_saved)}"
        "acts_saved" => "{row.acts_saved}"
        "profit" => <b class={if row.profit < 0 { "loss" } else { "gain" }}>
          {money(row.profit)}
        </b>
        else => <Earnings payoff={payoff} name={row.name} folds={@folds}/>
      }
    }
  </data_table.Table>
}

fn row_for(position: Int, payoff: Payoff) -> Row {
  (lesson, credit) = (payoff.lesson, payoff.credit)
  Row {
    position,
    name: "{lesson.who.label}, {ordinal(lesson.star)} star in {lesson.skill.name}",
    fees: lesson.fee(),
    drawn: credit.drawn,
    refunds_saved: credit.refunds_saved,
    acts_saved: credit.acts_saved,
    profit: credit.earned() - lesson.fee(),
  }
}

view Heading(payoff: Payoff, name: Str, folds: folding) {
  <span class="lesson wide-only"><Portrait who={payoff.lesson.who}/> {name}</span>
  <FoldingButton class="lesson" folds={folds} id={name}>
    <span>"{name} " <small>{verdict_words(payoff.verdict)}</small></span>
  </FoldingButton>
}

view Earnings(payoff: Payoff, name: Str, folds: folding) {
  live earnings = earnings_by_tour(payoff)
  live is_unfolded = folds.is_unfolded(name)

  <button
    class="repayment wide-only plain"
    aria-expanded={@is_unfolded}
    data-tip={@earnings.join(", ")}
    on.click={folds.toggle(name)}
  >
    <Repayment payoff={payoff}/>
    <Arrow is_unfolded={@is_unfolded}/>
  </button>

  if @is_unfolded {
    // On a phone it's the name that folds the row, and a tap on the bar mustn't hide the amounts.
    <span class="repayment narrow-only"><Repayment payoff={payoff}/></span>
    <ul class="tours">
      for i, line in @earnings key i { <li class="tour-{i + 1}">{line}</li> }
    </ul>
  }
}

// A lesson's bar and verdict. The tours' earnings are laid end to end, and a mark shows where they
// pass the fee.
view Repayment(payoff: Payoff) {
  live fee = payoff.lesson.fee()
  live earnings = earnings_by_tour(payoff)

  fn percent(cents: Int) -> F64 { F64(cents * 100) / F64(max(payoff.credit.earned(), @fee)) }

  <span class="track" role="img" aria-label={@earnings.join(", ")}>
    for i, earned in payoff.by_tour key i {
      <span
        class="earned tour-{i + 1}"
        style.width="{percent(earned)}%"
        data-tip={@earnings[i]}
      ></span>
    }
    <span class="mark" style.left="{percent(@fee)}%"></span>
  </span>
  {verdict_words(payoff.verdict)}
}

fn earnings_by_tour(payoff: Payoff) -> List<Text> {
  if payoff.by_tour.is_empty() { return ["Nothing earned yet"] }
  List.filled_by(payoff.by_tour.size, i => "Tour {i + 1}: {money(payoff.by_tour[i])}")
}

table verdict_words(verdict: Verdict) -> Text {
  :not_toured   => "Not toured yet"
  :not_repaid   => "Not paid off"
  :repaid(tour) => "Paid off on tour {tour}"
}
