// Sales over the counter. The copy has already left the shop, so each is written down on the device
// until the server has counted it, or the seller has dismissed the news that it hasn't.
import json { Json }
import storage
import widgets/toasts
import ../../src/stock

// This is what's kept on the device. To learn how a sale stands, ask `progress_of`.
data Sale { key id: Int, name: Text, title: Text, refusal: Text? = none }
Sale is Json

live uncounted = storage.slot("sales", List<Sale>(), area: :unsent)

// The ids of those that this page is still sending. They aren't kept on the device, since no other
// page will hear the reply: after a reload, or in another tab, the same sale is in doubt.
var sending: List<Int> = []

// A sale that was counted has no case, since it's crossed out.
type Progress = on_its_way | in_doubt | refused(reason: Text)

fn progress_of(sale: Sale) -> Progress {
  if @sending.has(sale.id) { return :on_its_way }
  if sale.refusal is some(reason) { :refused(reason) } else { :in_doubt }
}

// `name` is the edition's, and `title` is its piece's.
pub fn sell_one(edition_id: Str, name: Str, title: Str) {
  sale = Sale { id: Random.below(1 << 52), name, title }
  @sending.push(sale.id)
  write_down(sale)
  send(edition_id, sale)
}

// Sales are sent in turn. Two of one edition are the same call, so if both were on their way, the
// page could take the second for another try at the first, and count only one.
action send(edition_id: Text, sale: Sale) {
  queue if running

  on_exit(() => @sending.retain(id => id != sale.id))
  await Server.stock.sell_one(edition_id) catch error {
    may_be_saved = error.kind is :uncertain | :failed or error.fault is not none
    write_down(Sale { ..sale, refusal: if may_be_saved { none } else { error.message } })
    return
  }

  cross_out(sale.id)
  toasts.show("Sold one copy of {sale.name}.", kind: :success)
}

fn write_down(sale: Sale) {
  @uncounted.change(sales => { sales = sales.filter(it => it.id != sale.id) + [sale] })
}

fn cross_out(id: Int) { @uncounted.change(sales => sales.retain(it => it.id != id)) }

// The layout draws this, since the seller may have moved on by the time that a sale fails.
pub view UncountedSales() {
  live to_tell = @uncounted.value.filter(sale => progress_of(sale) is not :on_its_way)

  if not @to_tell.is_empty() {
    <div class="stack uncounted">
      for sale in @to_tell {
        <div class="alert danger row" role="alert">
          <p>
            "A sale of {sale.name} ({sale.title}) "
            match progress_of(sale) {
              :refused(reason) => "wasn't counted. {reason}"
              :in_doubt => "may not have been counted. Check its stock before you enter it again."
              :on_its_way => {}
            }
          </p>
          <button aria-label="Dismiss the sale of {sale.name}" on.click={cross_out(sale.id)}>
            "Dismiss"
          </button>
        </div>
      }
    </div>
  }
}
