import test_tabs { open_tab }
import server/scenarios { anonymous, checkpoint }
import ./helpers { joined, sign_in_by_form }
import ./main { play }

test "signing in takes the right password, which its owner can change" with scenarios, test_tabs {
  play(() => {
    (_, tab) = (joined("ann"), open_tab("/"))
    sign_in_by_form(tab, "ann", "a-wrong-one")
    expect tab.is_visible("Those details don't match an account.")
    sign_in_by_form(tab, "ann", "a-password")
    tab.visit("/account")
    tab.type("Current password", "a-password")
    tab.type("New password", "another-password")
    tab.click("Change password")
    expect tab.is_visible("Your password has been changed.")
  })
}

test "a request to join is refused by the names that it has always had" with scenarios {
  play(() => {
    body = `{"name":"ann","email":"ann@example.com","password":"a-password","code":"1"}`
    reply = anonymous().post("/_calls/account/join", body)
    expect reply.status() == 403 and reply.contains("You need an invitation to join.")
  })
}

test "nobody joins without an invitation" with scenarios {
  play(() => {
    (since, code) = (checkpoint(), each(none, some(""), some("123456")))
    joining = Server.account.join("ann", "ann@example.com", "a-password", code)
    expect anonymous().send(joining) fails e
      and e.kind is :forbidden
      and e.message == "You need an invitation to join."
    scenarios.wait(1m)
    expect since.outgoing_calls("MAIL ann@example.com").is_empty()
    expect anonymous().send(Server.account.sign_in("ann@example.com", "a-password")) fails _
  })
}
