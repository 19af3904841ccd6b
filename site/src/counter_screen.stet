// The seller's list of copies to fetch from the shelves, and to hand over.
import icons { Icon }
import extra/data_table
import widgets/dialog
import widgets/relative_time { RelativeTime }
import widgets/tabs
import ../../src/counter { Ticket }
import ./edition_parts { price_text }
import ./layout { Layout }

table Pile | label: Str | if_empty: Str {
  open     | "Open"     | "Nobody is waiting for a copy."
  past     | "Past"     | "Nothing has been collected or canceled yet."
}

view CounterScreen(edit pile: Pile = :open) at "/counter" in Layout {
  live open = await Server.counter.open()

  <title>"Counter"</title>
  <h1>"Counter"</h1>
  <dl class="stats">
    <div><dt>"To fetch"</dt><dd>"{@open.count(it => it.status is :asked)}"</dd></div>
    <div><dt>"Set aside"</dt><dd>"{@open.count(it => it.status is :ready)}"</dd></div>
    <div><dt>"Overdue"</dt><dd>"{@open.count(it => it.is_overdue)}"</dd></div>
  </dl>
  <tabs.Tabs
    id="piles"
    aria-label="Reservations"
    items={Pile.all}
    selected={@pile}
    on.select={@pile = value}
  >
    view label(tab) { {tab.label} }
  </tabs.Tabs>
  <tabs.Panel id="piles" class="stack">
    match @pile {
      :open => <TicketTable tickets={@open} pile={:open}/>
      :past => <PastTickets/>
    }
  </tabs.Panel>
}

// This is a view of its own so that the long list is only fetched while it's showing.
view PastTickets() {
  live past = Server.counter.past()

  <TicketTable tickets={@past} pile={:past}/>
}

view TicketTable(tickets: List<Ticket>?, pile: Pile) {
  live columns = [
    data_table.column("customer", "Customer", cell_class: "wrap", also_shows: ["email"]),
    data_table.column("terms.title", "Piece", cell_class: "wrap", also_shows: [
      "terms.description.name", "terms.description.instrument", "terms.description.level",
    ]),
    data_table.column("terms.description.price", "Price"),
    data_table.column("status", "Status", searchable: false, also_shows: ["status_label"]),
    data_table.column("buttons", "", hidden: pile is :past, has_data: false),
  ]
  live table = data_table.table(tickets, ticket => ticket.id, @columns)

  <data_table.Search table={@table} label="Find a customer or piece"/>
  <data_table.Table table={@table} label="{pile.label} reservations" empty={pile.if_empty}>
    view cell(ticket, field) { <TicketCell ticket={ticket} field={field}/> }
  </data_table.Table>
  if @table.page_count > 1 { <data_table.Footer table={@table}/> }
}

view TicketCell(ticket: Ticket, field: Str) {
  live edition = ticket.terms.description

  match field {
    "customer" => <div class="free-text">
      <strong class="customer">{ticket.customer}</strong><small>{ticket.email}</small>
    </div>
    "terms.title" => <div class="free-text">
      <a href="/pieces/{ticket.terms.piece_id}">{ticket.terms.title}</a>
      <small>"{@edition.name} · {@edition.instrument.label} · {@edition.level.label}"</small>
    </div>
    "terms.description.price" => "{price_text(@edition.price)}"
    "status" => <div>
      <StatusBadge ticket={ticket}/><small><RelativeTime at={ticket.since} is_past={true}/></small>
    </div>
    else => <TicketButtons ticket={ticket}/>
  }
}

view StatusBadge(ticket: Ticket) {
  <span
    class="badge"
    class.warning={ticket.status is :asked}
    class.success={ticket.status is :ready and not ticket.is_overdue}
    class.danger={ticket.is_overdue}
  >
    {ticket.status_label}
  </span>
}

// Ending a reservation can't be undone, so those buttons ask first.
view TicketButtons(ticket: Ticket) {
  live whose = "{ticket.customer}'s {ticket.terms.title}"

  fn collect() {
    detail =
      "{ticket.terms.description.name}, with {price_text(ticket.terms.description.price)} to pay."
    if await dialog.confirm("Hand over {@whose}?", detail, accept: "Mark collected") {
      await Server.counter.mark_collected(ticket.id)
    }
  }

  fn put_back() {
    detail = "This ends the reservation, and anyone may then have the copy."
    if await dialog.confirm(
      "Put {@whose} back on the shelf?",
      detail,
      accept: "Put it back",
      is_destructive: true,
    ) {
      await Server.counter.put_back(ticket.id)
    }
  }

  <div class="buttons">
    if ticket.status is :asked {
      <button aria-label="Ready: {@whose}" on.click={await Server.counter.mark_ready(ticket.id)}>
        "It's ready"
      </button>
    }
    <button aria-label="Collected: {@whose}" on.click={await collect()}>
      <Icon name={icons.check}/>"Collected"
    </button>
    <button class="ghost" aria-label="Put back: {@whose}" on.click={await put_back()}>
      "Put back"
    </button>
  </div>
}
