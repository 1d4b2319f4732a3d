import test_tabs { css }
import server/scenarios { becomes_true, wait }
import ./cards
import ./example { example_committee }
import ./helpers { announce_year, merge_into, proposed, withdraw_subject }
import ./main { play }
import ./votes

test "members discuss a subject, and each can delete their own remark" with scenarios, test_tabs {
  play(() => {
    (_, ann, bo) = example_committee()
    ann.send(Server.remarks.add(2, "About bees."))
    tab = bo.open_tab("/subjects/1")
    ann.send(Server.remarks.add(1, "Could it go in 2031?"))
    expect becomes_true(3s, () => tab.is_visible("Could it go in 2031?"))
    tab.type("Your remark", "I'll think about it.")
    tab.click("Post")
    expect tab.texts(css(".remark b")) == ["ann", "bo"] and tab.value("Your remark") == ""
    expect not tab.is_visible("Delete ann's remark")
    tab.click("Delete bo's remark")
    tab.click("Delete it")
    expect tab.texts(css(".remark p")) == ["Could it go in 2031?"]
  })
}

test "only the secretary can delete someone else's remark" with scenarios {
  play(() => {
    (sue, ann, bo) = example_committee()
    ann.send(Server.remarks.add(1, "Dull."))
    deleting = Server.remarks.delete(1, ann.send(Server.remarks.list(1))[0].id)
    expect bo.send(deleting) fails e and e.kind is :forbidden
    sue.send(deleting)
    ann.send(deleting)
    expect bo.send(Server.remarks.list(1)).is_empty()
    expect bo.send(Server.remarks.add(99, "Hello?")) fails e and e.kind is :not_found
  })
}

test "a member can't bury a discussion, and can go on the next day" with scenarios, test_tabs {
  set_time_limit(2m)
  play(() => {
    (_, ann, bo) = example_committee()
    for i in 0..300 { ann.send(Server.remarks.add(1 + i % 2, "Hear, hear.")) }
    tab = ann.open_tab("/subjects/3")
    tab.type("Your remark", "One more thing.")
    tab.click("Post")
    expect tab.is_visible("You can post up to 300 remarks in 24 hours.")
    expect tab.value("Your remark") == "One more thing."
    bo.send(Server.remarks.add(3, "Enough."))
    tab.close()
    wait(24h)
    ann.send(Server.remarks.add(3, "One more thing."))
    expect bo.send(Server.remarks.list(3)).size == 2
  })
}

const silence = "Nobody has said anything yet."

test "a merged duplicate doesn't ask for support" with scenarios, test_tabs {
  play(() => {
    (sue, ann, _) = example_committee()
    merge_into(sue, "Owls", "Bees")
    expect ann.open_tab("/subjects/6").texts(css(".discussion > p")) == [silence]
  })
}

test "a discussion asks for support just when a vote would count, and is always open"
    with scenarios, test_tabs {
  play(() => {
    (sue, ann, _) = example_committee()
    for title in ["Trams", "Honeybees"] { _ = proposed(ann, title, [2029]) }
    merge_into(sue, "Honeybees", "Bees")
    withdraw_subject(ann, "Trams")
    announce_year(sue, 2028)
    listed = ann.send(Server.cards.all())
    expect listed.map(it => copy it.standing) == [
      :planned(2029), :planned(2030), :planned(2031), :left_out([4, 2]),
      :no_open_year, :announced(2028), :withdrawn, :merged(2),
    ]

    for card in listed {
      can_vote =
        ann.post_call(Server.votes.set(card.number, card.title, card.has_my_vote)).status() == 200
      tab = ann.open_tab("/subjects/{card.number}")
      expect tab.texts(css(".discussion > p"))
        == [if can_vote { "{silence} Speak up for it, or suggest another year." } else { silence }]
      tab.type("Your remark", "Well, well.")
      tab.click("Post")
      expect tab.texts(css(".discussion p")) == ["Well, well."]
      tab.close()
    }
  })
}
