// What the screens share.
import avatar { Avatar }
import drafts
import icons { Icon }
import router
import widgets/dialog
import widgets/menus
import widgets/toasts
import ../../src/account { Me }
import ../../src/counter
import ./header_keys
import ./sales { UncountedSales }
import ./sign_in { SignInAgain, SignInDialog }

// Goes around every screen.
pub view Layout(children: view()) {
  live me = await Server.account.me()

  // Stock and reservations change while a screen is open.
  task live { await Server.follow_changes() }

  <title>"Name That Piece"</title>
  if Server.session_ended { <SignInAgain/> }

  // An invisible screen keeps its typing and its scroll position.
  <div class="shell" class.signed-out={Server.session_ended}>
    <header on.keydown={header_keys.hear(event)}>
      <a class="brand" href="/"><Icon name={icons.music}/>"Name That Piece"</a>
      <nav>
        <a href="/" aria-current={current("")}><Icon name={icons.audio_waveform}/>"Find a tune"</a>
        <a href="/pieces" aria-current={current("pieces")}><Icon name={icons.library}/>"Catalog"</a>
        if @me?.is_seller == true { <CounterLink/> }
        if @me is not none {
          <a href="/reservations" aria-current={current("reservations")}>
            <Icon name={icons.bookmark}/>"My reservations"
          </a>
        }
      </nav>
      <div class="row account">
        if @me is some(me) {
          // The menu needs the arrow keys for itself.
          <div on.keydown={event.stop_propagation()}><AccountMenu me={me}/></div>
        } else {
          <sign_in.SignInButton>"Sign in or join"</sign_in.SignInButton>
        }
      </div>
    </header>
    <main class="flow"><UncountedSales/><drafts.UnsavedDrafts/>children()</main>
  </div>
  <SignInDialog/>
  <dialog.ConfirmDialog/>
  <toasts.ToastList/>

  // The last title wins, and the screen's may be private.
  if Server.session_ended { <title>"Sign in again"</title> }
}

// Gives the `aria-current` of a link to the addresses that begin with this segment.
fn current(segment: Str) -> Literal? {
  if (router.segments().first() else "") == segment { "page" } else { none }
}

// The badge tells a seller of new requests, whichever screen is open.
view CounterLink() {
  live open = Server.counter.open()
  live to_fetch = @open?.count(ticket => ticket.status is :asked) else 0

  <a href="/counter" aria-current={current("counter")}>
    <Icon name={icons.concierge_bell}/>
    "Counter"
    if @to_fetch > 0 { <span class="badge primary">"{@to_fetch}"</span> }
  </a>
}

view AccountMenu(me: Me) {
  <menus.Menu aria-label="Account menu" class="ghost">
    view label() {
      <Avatar name={me.name}/><span class="name wide-only">{me.name}</span>
    }
    <menus.MenuLink href="/account">"Password"</menus.MenuLink>
    if me.is_seller { <menus.MenuLink href="/people">"People"</menus.MenuLink> }
    <menus.MenuItem on.click={Server.sign_out("/")}>"Sign out"</menus.MenuItem>
  </menus.Menu>
}

// An input and its label. If what's typed is refused, Stet puts the reason after the label, inside
// the div.
pub view Field(label: Str, ...input) {<div><label>{label} <input .../></label></div>}
