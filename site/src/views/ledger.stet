// A row for each night that has been played. On a phone a row is folded to its town and takings,
// and a tap unfolds the rest.
import fields
import extra/data_table
import ../game
import ../rules/circus { Night }
import ../words { listed, money, names }
import ./folding { FoldingButton, folding }

data Row {
  number: Int,
  town: Text,
  off: Text,
  light_duty: Text,
  canceled: Text,
  tickets: Int,
  price: Int,
  refunds: Int,
  takings: Int,
}

pub Row is fields.Fields

pub view Ledger() {
  live folds = folding()
  live rows = List.filled_by(game.nights.size, i => row_for(i + 1, game.nights[i]))
  live columns = [
    data_table.column("number", "Night", width: 80),
    data_table.column("town", "Town", width: 160, cell_class: "wide-only"),
    data_table.column("off", "Off", width: 160, cell_class: "wrap detail"),
    data_table.column("light_duty", "Light duty", width: 140, cell_class: "wrap detail"),
    data_table.column("canceled", "Canceled", width: 250, cell_class: "wrap detail"),
    data_table.column("tickets", "Tickets", width: 90, cell_class: "detail"),
    data_table.column("price", "Price", width: 90, cell_class: "detail"),
    data_table.column("refunds", "Refunds", width: 115, cell_class: "detail"),
    data_table.column("takings", "Takings", width: 115, cell_class: "card-top"),
  ]
  live table = data_table.table(
    @rows,
    row => "{row.number}",
    @columns,
    default_sort: "-number",
    is_paged: false,
  )

  <data_table.Table
    table={@table}
    label="Ledger"
    class="ledger"
    empty="No night has been played yet."
    style.max-height="26rem"
  >
    view cell(row, field) {
      match field {
        "number" => <Heading row={row} folds={@folds}/>
        "price" => "{money(row.price)}"
        "refunds" => "{money(row.refunds)}"
        "takings" => "{money(row.takings)}"
        else => "{@table.cell_text(row, field)}"
      }
    }
  </data_table.Table>
}

view Heading(row: Row, folds: folding) {
  <span class="wide-only">{row.number}</span>
  <FoldingButton folds={folds} id="{row.number}">"{row.number}. {row.town}"</FoldingButton>
}

fn row_for(number: Int, night: Night) -> Row {
  show = night.show
  Row {
    number,
    town: night.town.name,
    off: names(night.absent),
    light_duty: names(night.light_duty),
    canceled: listed(
      show.turns.filter(turn => turn.is_canceled()).map(turn => Text(turn.act.title))
    ),
    tickets: show.crowd,
    price: show.price,
    refunds: show.refunds(),
    takings: show.takings(),
  }
}
