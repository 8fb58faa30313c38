// The conveyor pieces to order.
import browser
import fields
import icons { Icon }
import extra/data_table { column }
import ../rules/arranging { with_pieces }
import ../rules/order { OrderLine, as_csv, order_for }
import ../rules/piece { Piece }
import ../state/document
import ../state/line
import ./results { Results }

data OrderRow { piece: Text, size: Text, size_rank: Int, lane: Int, quantity: Int, faults: Text }

OrderRow is fields.Fields

pub view OrderTable() {
  live order = order_for(line.counted, document.plan.bottles, line.colliding)
    .sorted_by(it => it.part.sort_key())
  live columns = [
    column("piece", "Piece"),
    column("size_rank", "Size"),
    column("lane", "Lane"),
    column("quantity", "Quantity"),
    column("faults", "Check", cell_class: "wrap"),
  ]
  live table =
    data_table.table(@order.map(row_for), row => "{row.piece} {row.size} {row.lane}", @columns)

  <div class="lead">
    <p>{summary(@order)}</p>
    <button
      disabled={@order.is_empty()}
      data-tip="From then on, only your changes are listed"
      on.click={mark_all_on_site()}
    >
      "Mark all as on site"
    </button>
    <button
      disabled={@order.is_empty()}
      on.click={Files.download(File([as_csv(@order)], "conveyor-order.csv"))}
    >
      <Icon name={icons.download}/>"Download CSV"
    </button>
  </div>
  <Results table={@table} label="Conveyors to order" empty="There's nothing to order.">
    view cell(row, field) {
      match field {
        "size_rank" => "{row.size}"
        "lane" => "{row.lane} mm"
        "quantity" => <b>"{row.quantity}"</b>
        "faults" => if row.faults != "" { <span class="badge danger">{row.faults}</span> }
        else => "{@table.cell_text(row, field)}"
      }
    }
  </Results>
}

fn row_for(ordered: OrderLine) -> OrderRow {
  part = ordered.part
  OrderRow {
    piece: part.name(),
    size: part.size(),
    size_rank: part.size_rank(),
    lane: part.lane_width,
    quantity: ordered.quantity,
    faults: ordered.faults(),
  }
}

fn summary(order: [OrderLine]) -> Text {
  wanted = order.sum(it => it.quantity).with_noun("piece", "pieces")
  on_site = line.counted.count(piece => piece.is_on_site)
  var words = "{wanted} to order, and {on_site} already on site."
  if line.loose_count > 0 {
    words.add(" That leaves out {line.loose_count} on no route.")
  }

  to_check = order.sum(it => it.pieces_to_check())
  if to_check > 0 {
    words.add(" {to_check.with_noun("piece needs", "pieces need")} checking.")
  }

  words
}

fn mark_all_on_site() {
  marked = line.counted.map(piece => Piece { ..piece, is_on_site: true })
  document.rearrange(floor => with_pieces(floor, marked))
}
