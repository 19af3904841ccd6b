// The people in a scene. Each has the address NAME@example.com and the password "a-password".
//
// `Server.FILE.NAME(…)` makes the call that the page would. A client's `send` sends it and returns
// the result, or fails as it would on the page. `post_call` returns the whole reply.
import test_tabs { BrowserTab }
import server/scenarios {
  Checkpoint, Reply, TestClient, anonymous, as_user, becomes_true, checkpoint, last_as_reply,
}
import ../account
import ../people
import ../reset
import ../roles { Role }

// The settings in `play` add an admin, who is `signed_in("admin")`.
pub fn signed_in(name: Str) -> TestClient {
  signing_in = Server.account.sign_in("{name}@example.com", "a-password")
  as_user(name).with_login(anonymous().post_call(signing_in))
}

pub fn id_of(staff: TestClient, name: Str) -> Text {
  everyone = staff.send(Server.people.list())
  copy (everyone.first_where(it => it.email == "{name}@example.com") else panic("not listed")).id
}

// Returns the code in the newest mail to them, which starts with that or with a link that ends in
// it.
pub fn mailed_code(name: Str, since: Checkpoint) -> Text {
  to_them: Text = "MAIL {name.lower_ascii()}@example.com"
  expect becomes_true(20s, () => not since.outgoing_calls(to_them).is_empty())
  line = copy last_as_reply(since.outgoing_calls(to_them)).body.lines()[0]
  Text(line.cut('#').1 else line)
}

// ## Customers, who join by themselves

pub fn joined(name: Str) -> TestClient { joined_as(name, name) }

// `name` is only for their address, and others see `shown_name`.
pub fn joined_as(name: Str, shown_name: Str) -> TestClient {
  since = checkpoint()
  _ = post_join(name, none, shown_name)
  as_user(name).with_login(post_join(name, mailed_code(name, since), shown_name))
}

pub fn post_join(name: Str, code: Text?, shown_name: Str = "Someone") -> Reply {
  anonymous().post_call(Server.account.join(shown_name, "{name}@example.com", "a-password", code))
}

// ## Any role, by invitation

// Returns someone who has accepted the admin's invitation, and their account's id.
pub fn invited(name: Str, role: Role = :customer) -> (TestClient, Text) {
  admin = signed_in("admin")
  accept(invitation(admin, name, role))
  (signed_in(name), id_of(admin, name))
}

// Returns the code in their link.
pub fn invitation(sender: TestClient, name: Str, role: Role) -> Text {
  since = checkpoint()
  sender.send(Server.people.invite(name, "{name}@example.com", role))
  mailed_code(name, since)
}

pub fn accept(code: Str) {
  anonymous().send(Server.reset.set_password(code, "a-password"))
}

// ## Through the page

pub fn sign_in_by_form(tab: BrowserTab, name: Str, password: Str) {
  tab.type("Email", "{name}@example.com")
  tab.type("Password", password)
  tab.click("Sign in")
}

pub fn join_by_form(tab: BrowserTab, name: Str) {
  tab.type("Code", ask_for_code(tab, name))
  tab.click("Join")
}

// Takes the first step of joining, and returns the code that's mailed.
pub fn ask_for_code(tab: BrowserTab, name: Str) -> Text {
  tab.click("Create an account")
  tab.type("Email", "{name}@example.com")
  tab.type("Name", name)
  tab.type("Password", "a-password")
  since = checkpoint()
  tab.click("Join")
  mailed_code(name, since)
}
