// Every piece, for someone who knows its name.
import icons { Icon }
import extra/data_table { DataTable }
import ../../src/account
import ../../src/catalog
import ../../src/sample
import ./layout { Layout }

view CatalogScreen() at "/pieces" in Layout {
  live me = await Server.account.me()
  live listings = await Server.catalog.list()
  live columns = [
    data_table.column("title", "Title", cell_class: "wrap"),
    data_table.column("composer", "Composer", filter: true),
    data_table.column("instruments", "Editions for", sortable: false, cell_class: "wrap"),
    data_table.column("available", "Copies available"),
  ]
  live table = data_table.table(@listings, listing => listing.id, @columns, default_sort: "title")

  <title>"Catalog"</title>
  <header>
    <h1>"Catalog"</h1>
    if @me?.is_seller == true {
      if @listings.is_empty() {
        <button on.click={await Server.sample.load()}>"Load sample pieces"</button>
      }
      <a class="button primary" href="/new-piece"><Icon name={icons.plus}/>"Add a piece"</a>
    }
  </header>
  <DataTable table={@table} label="Pieces" empty="The shop hasn't entered any pieces yet.">
    view cell(listing, field) {
      match field {
        "title" => <a class="row-link" href="/pieces/{listing.id}">{listing.title}</a>
        else => "{@table.cell_text(listing, field)}"
      }
    }
  </DataTable>
}
