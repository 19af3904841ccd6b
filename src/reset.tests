import test_tabs { open_tab, role }
import server/scenarios { anonymous, checkpoint }
import ./account
import ./helpers/accounts { joined, mailed_code, sign_in_by_form, signed_in }
import ./main { play }
import ./people

test "a mailed link replaces a forgotten password, and works once" with scenarios, test_tabs {
  play(() => {
    (old_session, tab, since) = (joined("ann"), open_tab("/account"), checkpoint())
    tab.click("Forgot your password?")
    tab.type("Email", "ann@example.com")
    tab.click("Send a link")
    code = mailed_code("ann", since)

    tab.visit("/reset#{code}")
    tab.type("Password", "another-password")
    tab.click("Set password")
    tab.click("Sign in with it")
    sign_in_by_form(tab, "ann", "another-password")
    expect tab.is_visible("Account menu")
    expect old_session.send(Server.account.my_name()) fails e and e.kind is :signed_out
    expect anonymous().send(Server.reset.set_password(code, "a-third-password")) fails _
  })
}

test "after any mailed link, “Sign in with it” shows the form to a visitor, and the form works"
    with scenarios, test_tabs {
  (is_invited, is_bo_signed_in) = (each(false, true), each(false, true))
  play(() => {
    bo = joined("bo")
    if not is_invited { _ = joined("ann") }
    since = checkpoint()
    if is_invited {
      signed_in("admin").send(Server.people.invite("ann", "ann@example.com", :seller))
    } else {
      anonymous().send(Server.reset.send_link("ann@example.com"))
    }

    link = "/reset#{mailed_code("ann", since)}"
    tab = if is_bo_signed_in { bo.open_tab(link) } else { open_tab(link) }
    expect tab.is_visible("Account menu") == is_bo_signed_in
    tab.type("Password", "another-password")
    for button in ["Set password", "Sign in with it"] { tab.click(button) }
    expect tab.count(role(:button, "Sign in")) == 1 and not tab.is_visible("Account menu")
    if is_bo_signed_in {
      expect bo.send(Server.account.my_name()) fails e and e.kind is :signed_out
    }

    sign_in_by_form(tab, "ann", "another-password")
    expect tab.address() == "/" and tab.is_visible("How does it go?")
    for button in ["Account menu", "Password"] { tab.click(button) }
    expect tab.is_visible("You're signed in as ann.")
  })
}
