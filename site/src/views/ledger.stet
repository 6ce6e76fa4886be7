// The books: where every dinar went, and a line for every carpet.
import browser
import fields
import extra/data_table
import ../art/picture { Picture }
import ../rules/books { Books, Entry, capital }
import ../state
import ../words
import ./shop_dialog { ShopDialog }

data Line {
  serial: Int,
  name: Text,
  cost: Int,
  price: Int?,
  profit: Int?,
  tip: Int,
  earned: Int,
  fate: Text,
}

Line is fields.Fields

fn line_for(entry: Entry, books: Books) -> Line {
  Line {
    serial: entry.carpet.serial,
    name: entry.carpet.name,
    cost: entry.cost,
    price: entry.sale?.price,
    profit: entry.profit(),
    tip: entry.tip(),
    earned: books.earned_by_showing(entry.carpet.serial),
    fate: words.fate_of(entry),
  }
}

// A width is in rem, so that it grows with the browser's font. The data table takes only pixels.
data Column { field: Text, label: Text, width: F64, is_numeric: Bool = false }

const columns: List<Column> = [
  Column { field: "name", label: "Carpet", width: 14.4 },
  Column { field: "cost", label: "Cost", width: 5.3, is_numeric: true },
  Column { field: "price", label: "Sold for", width: 6.2, is_numeric: true },
  Column { field: "profit", label: "Profit", width: 5.3, is_numeric: true },
  Column { field: "tip", label: "Tip", width: 4.4, is_numeric: true },
  Column { field: "earned", label: "Earned by showing", width: 9.7, is_numeric: true },
  Column { field: "fate", label: "Where it went", width: 17.8 },
]

fn table_columns() -> List<data_table.Column> {
  columns.map(it => data_table.column(it.field, it.label, numeric: it.is_numeric))
}

// A header's attributes go to its button, so the width has to be handed up to its cell.
fn set_width(button: Element, column: Column) {
  cell = button.closest("th")?.as<HTMLElement>() else panic("a header's button is in a cell")
  cell.style.set_property("--column", "{column.width}rem")
}

pub view LedgerDialog(on.close) {
  live lines = state.books.entries.values().map(entry => line_for(entry, state.books))
  live table = data_table.table(@lines, line => "{line.serial}", table_columns(), is_paged: false)

  <ShopDialog heading="The ledger" class="ledger" aria-label="The ledger" on.close={on.close()}>
    <CashAccount/>
    <data_table.Table table={@table} label="Every carpet" class="lines">
      view header(index, column) {
        <data_table.Header
          table={@table}
          index={index}
          column={column}
          on.mount={set_width(element, columns[index])}
        />
      }
      view cell(line, field) {
        match field {
          "name" => <CarpetName line={line}/>
          "cost" => "{line.cost.with_commas()}"
          "price" => if line.price is some(price) { {price.with_commas()} }
          "profit" => if line.profit is some(profit) { {words.signed(profit)} }
          "tip" => if line.tip > 0 { {line.tip.with_commas()} }
          "earned" => if line.earned > 0 { "✦ {line.earned.with_commas()}" }
          else => "{line.fate}"
        }
      }
    </data_table.Table>
    <p class="muted">
      "What a carpet earned by showing is already counted in the prices of the others."
    </p>
  </ShopDialog>
}

view CarpetName(line: Line) {
  <span class="carpet">
    if state.books.entries.get(line.serial) is some(entry) {
      <Picture carpet={entry.carpet} is_sideways={true}/>
    }
    {line.name}
  </span>
}

view CashAccount() {
  live entries = state.books.entries.values()

  <dl class="account">
    <div><dt>"Capital"</dt><dd>{capital.with_commas()}</dd></div>
    <div><dt>"Carpets bought"</dt><dd>{words.signed(-@entries.sum(entry => entry.cost))}</dd></div>
    <div>
      <dt>"Carpets sold"</dt><dd>{words.signed(@entries.sum(entry => entry.takings()))}</dd>
    </div>
    <div><dt>"Tips"</dt><dd>{words.signed(state.books.tips())}</dd></div>
    <div><dt>"Looms and leases"</dt><dd>{words.signed(-state.books.invested)}</dd></div>
    <div class="sum"><dt>"Cash"</dt><dd>{state.books.cash.with_commas()}</dd></div>
    <div><dt>"Stock, at cost"</dt><dd>{words.signed(state.books.stock_at_cost())}</dd></div>
    <div class="sum"><dt>"Your fortune"</dt><dd>{state.books.fortune().with_commas()}</dd></div>
  </dl>
}
