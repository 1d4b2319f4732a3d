import test_tabs { css }
import server/scenarios { anonymous, checkpoint }
import ./account
import ./example { example_committee }
import ./helpers { card_of, id_of, invited, mailed_code, signed_in }
import ./main { play }
import ./people
import ./reset
import ./roles { Role }

test "an admin invites someone as secretary, demotes them, and disables them"
    with scenarios, test_tabs {
  play(() => {
    (office, since) = (signed_in("admin").open_tab("/account"), checkpoint())
    office.click("People")
    office.type("Their name", "ann")
    office.type("Their email", "ann@example.com")
    office.type("Their role", "secretary")
    office.click("Invite")
    anonymous().send(Server.reset.set_password(mailed_code("ann", since), "a-password"))

    ann = signed_in("ann")
    expect ann.send(Server.people.list()).size == 2
    office.click("Make ann@example.com member")
    expect ann.send(Server.people.list()) fails e and e.kind is :forbidden
    office.click("Disable ann@example.com")
    expect ann.send(Server.people.list()) fails e and e.kind is :signed_out
  })
}

test "a secretary can't give a role, or change their equals or an admin" with scenarios {
  play(() => {
    ((ann, _), _) = (invited("ann", :secretary), invited("bo", :secretary))
    inviting = Server.people.invite("cy", "cy@example.com", :secretary)
    expect ann.send(inviting) fails e and e.kind is :forbidden
    for person in ann.send(Server.people.list()) {
      expect ann.send(Server.people.set_disabled(person.id, true)) fails e and e.kind is :forbidden
    }
  })
}

test "an admin can disable another, even the first, but not themselves" with scenarios {
  play(() => {
    ((ann, ann_id), first) = (invited("ann", :admin), signed_in("admin"))
    ann.send(Server.people.set_disabled(id_of(ann, "admin"), true))
    expect first.send(Server.people.list()) fails e and e.kind is :signed_out
    expect ann.send(Server.people.set_disabled(ann_id, true)) fails e and e.kind is :forbidden
  })
}

test "a disabled member can't sign in, but keeps their votes and their subjects" with scenarios {
  play(() => {
    (sue, _, _) = example_committee()
    sue.send(Server.people.set_disabled(id_of(sue, "bo"), true))
    chess = card_of(sue, "Chess")
    expect card_of(sue, "Lighthouses").votes == 3 and chess.votes == 1 and chess.proposer == "bo"
    expect anonymous().send(Server.account.sign_in("bo@example.com", "a-password")) fails e
      and e.message == "That account has been disabled."

    sue.send(Server.people.set_disabled(id_of(sue, "bo"), false))
    expect card_of(signed_in("bo"), "Chess").has_my_vote
  })
}

test "inviting someone again sets their role afresh" with scenarios, test_tabs {
  play(() => {
    (_, admin) = (example_committee(), signed_in("admin"))
    for role in [Role.secretary, :member] {
      admin.send(Server.people.invite("di", "di@example.com", role))
    }

    listed = admin.open_tab("/people").texts(css("main li > div"))
    expect listed.filter(it => it.contains("di@example.com"))
      == ["di (di@example.com) member, invited"]
  })
}

test "deleting an invitation ends its link, and frees its address" with scenarios {
  play(() => {
    ((sue, _, _), since) = (example_committee(), checkpoint())
    signed_in("admin").send(Server.people.invite("di", "di@example.com", :member))
    code = mailed_code("di", since)
    sue.send(Server.people.withdraw(id_of(sue, "di")))
    expect anonymous().send(Server.reset.set_password(code, "a-password")) fails e
      and e.message == "This link has been used or has expired."

    (di, _) = invited("di")
    expect di.send(Server.account.my_name()) == "di"
  })
}
