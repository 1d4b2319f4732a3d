import test_tabs { open_tab }
import server/scenarios { anonymous, checkpoint, wait }
import ./helpers { joined, sign_in_by_form, signed_in }
import ./main { play }
import ./people
import ./reset

test "signing in takes the right password, which its owner can change" with scenarios, test_tabs {
  play(() => {
    (_, tab) = (joined("ann"), open_tab("/"))
    sign_in_by_form(tab, "ann", "a-wrong-one")
    expect tab.is_visible("Those details don't match an account.")
    sign_in_by_form(tab, "ann", "a-password")
    tab.visit("/account")
    tab.type("Current password", "a-password")
    tab.type("New password", "another-password")
    tab.click("Change password")
    expect tab.is_visible("Your password has been changed.")
  })
}

// Every account can vote. access.tests also checks that a visitor can call no other export.
test "a visitor can't join, even with an address of their own" with scenarios {
  play(() => {
    (visitor, since) = (anonymous(), checkpoint())

    // Earlier releases had this export, which always refused. Now there's no such call.
    joining = `{"name":"Eve","email":"eve@example.com","password":"a-password"}`
    reply = visitor.post("/_calls/account/join", joining)
    expect reply.status() == 400 and reply.text_at("kind") == "out_of_date"

    expect visitor.send(Server.people.invite("Eve", "eve@example.com", :member)) fails e
      and e.kind is :signed_out
    visitor.send(Server.reset.send_link("eve@example.com"))
    wait(1m)
    expect since.outgoing_calls("MAIL eve@example.com").is_empty()
    expect visitor.send(Server.reset.set_password("", "a-password")) fails _
    expect visitor.send(Server.account.sign_in("eve@example.com", "a-password")) fails _
    expect signed_in("admin").send(Server.people.list()).size == 1
  })
}
