// Sales over the counter. The copy has already left the shop, so each is written down on the device
// until the server has counted it, or the seller has dismissed the news that it hasn't.
import json { Json }
import storage
import widgets/toasts
import ../../src/stock

// `refusal` is set once it's certain that the sale wasn't counted.
data Sale { key id: Int, name: Text, title: Text, refusal: Text? = none }
Sale is Json

live uncounted = storage.slot("sales", List<Sale>(), area: :unsent)

// The ids of those that this page is still sending.
var waiting: List<Int> = []

// `name` is the edition's, and `title` is its piece's.
pub fn sell_one(edition_id: Str, name: Str, title: Str) {
  sale = Sale { id: Random.below(1 << 52), name, title }
  @waiting.push(sale.id)
  write_down(sale)
  send(edition_id, sale)
}

// With `overlap`, the page would take a sale for another try at one whose reply had been lost.
action send(edition_id: Text, sale: Sale) {
  queue if running

  on_exit(() => @waiting.retain(id => id != sale.id))
  await Server.stock.sell_one(edition_id) catch error {
    may_be_saved = error.kind is :uncertain | :failed or error.fault is not none
    write_down(Sale { ..sale, refusal: if may_be_saved { none } else { error.message } })
    return
  }

  cross_out(sale.id)
  toasts.show("Sold one copy of {sale.name}.", kind: :success)
}

fn write_down(sale: Sale) {
  @uncounted.change(sales => { sales = sales.filter(it => it.id != sale.id) + [sale] })
}

fn cross_out(id: Int) { @uncounted.change(sales => sales.retain(it => it.id != id)) }

// The layout draws this, since the seller may have moved on by the time that a sale fails.
pub view UncountedSales() {
  live to_tell = @uncounted.value.filter(sale => not @waiting.has(sale.id))

  if not @to_tell.is_empty() {
    <div class="stack uncounted">
      for sale in @to_tell {
        <div class="alert danger row" role="alert">
          <p>
            "A sale of {sale.name} ({sale.title}) "
            if sale.refusal is some(reason) {
              "wasn't counted. {reason}"
            } else {
              "may not have been counted. Check its stock before you enter it again."
            }
          </p>
          <button aria-label="Dismiss the sale of {sale.name}" on.click={cross_out(sale.id)}>
            "Dismiss"
          </button>
        </div>
      }
    </div>
  }
}
