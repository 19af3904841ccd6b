// A seller's view of one piece's editions.
import calls
import icons { Icon }
import extra/data_table
import widgets/dialog
import widgets/menus
import ../../src/stock { Stocked }
import ./edition_forms { EditEditionDialog, NewEditionDialog }
import ./edition_parts { LevelMeter, price_text }
import ./sales

pub view StockTable(piece_id: Str, title: Str) {
  var is_adding = false
  var editing_id: Text? = none
  live rows = Server.stock.of_piece(piece_id)
  live columns = [
    data_table.column("details.description.name", "Edition", cell_class: "wrap"),
    data_table.column("details.description.instrument", "Instrument"),
    data_table.column("details.description.level", "Level"),
    data_table.column("details.description.price", "Price"),
    data_table.column("details.copies", "In the shop"),
    data_table.column("reserved", "Reserved"),
    data_table.actions_column("Actions"),
  ]
  live table = data_table.table(@rows, row => row.id, @columns, is_paged: false)

  <section>
    <header>
      <h2>"Editions in stock"</h2>
      <button class="primary" on.click={@is_adding = true}>
        <Icon name={icons.plus}/>"Add an edition"
      </button>
    </header>
    <data_table.Table
      table={@table}
      label="Editions"
      empty="Add the editions that you stock, so that customers can reserve them."
    >
      view cell(row, field) {
        description = row.details.description
        match field {
          "details.description.instrument" => "{description.instrument.label}"
          "details.description.level" => <LevelMeter level={description.level}/>
          "details.description.price" => "{price_text(description.price)}"
          "actions" => <RowMenu row={row} title={title} on.edit={@editing_id = row.id}/>
          else => "{@table.cell_text(row, field)}"
        }
      }
    </data_table.Table>
  </section>
  if @is_adding {
    <NewEditionDialog piece_id={piece_id} on.close={@is_adding = false}/>
  }
  if @rows?.first_where(row => row.id == @editing_id) is some(row) {
    <EditEditionDialog key={row.id} row={row} on.close={@editing_id = none}/>
  }
}

view RowMenu(row: Stocked, title: Str, on.edit) {
  live name = row.details.description.name
  live decision = calls.deciding_on(row)

  action remove() {
    skip if running

    if await dialog.confirm("Stop stocking {@name}?", accept: "Remove", is_destructive: true) {
      await Server.stock.remove(@decision.seen)
    }
  }

  <menus.Menu aria-label="Change {@name}" class="ghost icon">
    view label() { <Icon name={icons.ellipsis}/> }
    <menus.MenuItem on.click={on.edit()}>"Edit or restock"</menus.MenuItem>
    <menus.MenuItem on.click={sales.sell_one(row.id, @name, title)}>
      "Sell one over the counter"
    </menus.MenuItem>
    <menus.MenuItem on.click={remove()}>"Remove edition"</menus.MenuItem>
  </menus.Menu>
}
