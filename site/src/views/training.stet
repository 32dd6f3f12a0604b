// A row for each lesson, with what it cost and what it has earned.
import fields
import extra/data_table
import ../art/figure { Portrait }
import ../rules/payoff { Payoff }
import ../words { money, ordinal, price_tag }

// `position` is where the row's Payoff is in `payoffs`.
data Row {
  position: Int,
  name: Text,
  fees: Int,
  drawn: Int,
  refunds_saved: Int,
  acts_saved: Int,
  profit: Int,
}

pub Row is fields.Fields

pub view Training(payoffs: [Payoff]) {
  live rows = List.filled_by(payoffs.size, i => row_for(i, payoffs[i]))
  live columns = [
    data_table.column("name", "Training", width: 280),
    data_table.column("fees", "Fees", width: 90),
    data_table.column("drawn", "Bigger crowds", width: 140),
    data_table.column("refunds_saved", "Refunds saved", width: 140),
    data_table.column("acts_saved", "Acts saved", width: 115),
    data_table.column("profit", "Profit", width: 125),
    data_table.column("by_tour", "Earnings by tour, against fees", width: 310, has_data: false),
  ]
  live table =
    data_table.table(@rows, row => row.name, @columns, default_sort: "-profit", is_paged: false)

  <data_table.Table
    table={@table}
    label="Training"
    class="training"
    empty="Nobody has had a lesson yet."
  >
    view cell(row, field) {
      payoff = payoffs.get(row.position) else return
      match field {
        "name" => <span class="lesson"><Portrait who={payoff.lesson.who}/> {row.name}</span>
        "fees" => "{price_tag(row.fees)}"
        "drawn" => "{money(row.drawn)}"
        "refunds_saved" => "{money(row.refunds_saved)}"
        "acts_saved" => "{row.acts_saved}"
        "profit" => <b class={if row.profit < 0 { "loss" } else { "gain" }}>
          {money(row.profit)}
        </b>
        else => <Repayment payoff={payoff}/>
      }
    }
  </data_table.Table>
}

fn row_for(position: Int, payoff: Payoff) -> Row {
  (lesson, credit) = (payoff.lesson, payoff.credit)
  Row {
    position,
    name: "{lesson.who.label}, {ordinal(lesson.star)} star in {lesson.skill.name}",
    fees: lesson.fee(),
    drawn: credit.drawn,
    refunds_saved: credit.refunds_saved,
    acts_saved: credit.acts_saved,
    profit: credit.earned() - lesson.fee(),
  }
}

// The tours' earnings are laid end to end, and a mark shows where they pass the fee.
view Repayment(payoff: Payoff) {
  live fee = payoff.lesson.fee()
  live earnings =
    List.filled_by(payoff.by_tour.size, i => "Tour {i + 1}: {money(payoff.by_tour[i])}")
  live summary = if @earnings.is_empty() { "Nothing earned yet" } else { @earnings.join(", ") }

  fn percent(cents: Int) -> F64 { F64(cents * 100) / F64(max(payoff.credit.earned(), @fee)) }

  <span class="repayment">
    <span class="track" role="img" tabindex="0" aria-label={@summary} data-tip={@summary}>
      for i, earned in payoff.by_tour key i {
        <span
          class="earned tour-{i + 1}"
          style.width="{percent(earned)}%"
          data-tip={@earnings[i]}
        ></span>
      }
      <span class="mark" style.left="{percent(@fee)}%"></span>
    </span>
    match payoff.verdict {
      :not_toured => "Not toured yet"
      :not_repaid => "Not paid off"
      :repaid(tour) => "Paid off on tour {tour}"
    }
  </span>
}
