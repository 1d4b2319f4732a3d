// Follows the links that the page shows.
import test_tabs { BrowserTab, css, open_tab }
import server/scenarios
import ./example { committee_with, example_committee }
import ./helpers { announce_year, merge_into, secretary_with_years }
import ./main { play }

test "the header's Plan link opens the plan from every screen" with scenarios, test_tabs {
  play(() => {
    (sue, ann, _) = example_committee()
    for (member, screen) in [
      (copy ann, "/subjects"), (copy ann, "/album"), (copy ann, "/subjects/1"),
      (copy ann, "/account"), (copy sue, "/years"), (copy sue, "/people"),
    ] {
      tab = member.open_tab(screen)
      tab.click("Plan")
      expect tab.address() == "/" and tab.texts(css("h1")) == ["Stamps for the coming years"]
      expect tab.texts(css("nav [aria-current=page]")) == ["Plan"]
      tab.close()
    }
  })
}

// ## Every link

// The title of the screen that a link names. Most links, such as a subject's, have that as theirs.
table screen_named(link: Str, from_screen: Str) -> Text {
  "Plan" or "Stamp Committee" or "Go to the plan" or "Not yet" | _ => "The plan"
  "How it was made" | _ => "How the plan was made"
  "Open a year"     | _ => "Years"
  "Announce…"       | _ => "Announce 2029"
  "Edit"            | _ => "Edit {from_screen}"
  "Go back to it"   | _ => from_screen.replace("Edit ", "")
  "5 subjects"      | _ => "Owls"
  _                 | _ => link
}

// A selector for each link, since several on one screen may have the same name.
fn links_in(tab: BrowserTab, parent: Str) -> List<Text> {
  var links = List<Text>()
  for position in 1..=tab.count(css("{parent} > *")) {
    (link, child) = ("{parent} > a:nth-child({position})", "{parent} > :nth-child({position})")
    if tab.count(css(link)) > 0 { links.push(link) }
    if tab.count(css("{child} a")) > 0 { links += links_in(tab, child) }
  }

  links
}

// Clicks each link on these screens, and on every screen that one leads to. Returns their titles.
fn follow_every_link(tab: BrowserTab, first_addresses: [Text]) -> List<Text> {
  var addresses = copy first_addresses, titles = List<Text>()
  while addresses.get(titles.size) is some(next) {
    address = copy next
    tab.visit(address)
    from_screen = tab.title()
    for link in links_in(tab, "body") {
      name = tab.name_of(css(link))
      tab.click(css(link))
      expect (address, name, tab.title()) == (address, name, screen_named(name, from_screen))
      if not addresses.has(tab.address()) { addresses.push(tab.address()) }
      if tab.address() != address { tab.back() }
    }

    titles.push(from_screen)
  }

  titles
}

test "every link opens the screen that it names, for a member and for the secretary"
    with scenarios, test_tabs {
  set_time_limit(5m)
  is_secretary = each(false, true)
  play(() => {
    // Chess is in the album as a loser, Bees makes way for Oaks, and Owls has too many rivals to
    // name.
    (sue, ann) = committee_with(
      [1, 5, 1],
      [
        ("Night Mail", :history, 1, [2028]), ("Chess", :sport, 0, [2028]),
        ("Bees", :nature, 1, [2029, 2030]), ("Honeybees", :nature, 0, [2029]),
        ("Ferns", :nature, 0, [2029]), ("Golf", :sport, 0, [2029]), ("Polo", :sport, 0, [2029]),
        ("Trams", :transport, 0, [2029]), ("Oaks", :nature, 0, [2029]),
        ("Owls", :nature, 0, [2029]),
      ],
    )
    announce_year(sue, 2028)
    merge_into(sue, "Honeybees", "Bees")

    tab = (if is_secretary { copy sue } else { ann }).open_tab("/")
    titles = follow_every_link(tab, ["/", "/nowhere", "/subjects/1/edit", "/replay?step=7"])
    expect ["Album", "Your account", "Edit Bees", "Honeybees", "Owls"].all(it => titles.has(it))
    expect ["People", "Limits for 2030", "Announce 2029"].all(it => titles.has(it) == is_secretary)
  })
}

test "so does every link before a year is open, and for a visitor" with scenarios, test_tabs {
  set_time_limit(2m)
  play(() => {
    expect follow_every_link(secretary_with_years([]).open_tab("/"), ["/"]).has("Years")

    // A visitor is asked to sign in wherever they go back to.
    tab = open_tab("/reset", browser: "visitor")
    tab.click("Get a new link")
    expect tab.title() == "Forgot your password?"
    tab.click("Back")
    tab.click("Forgot your password?")
    expect tab.title() == "Forgot your password?"
  })
}

test "the header marks the part of the app that a screen is in" with scenarios, test_tabs {
  play(() => {
    tab = example_committee().0.open_tab("/")
    for (screen, marked) in [
      ("/subjects/1", "Subjects"), ("/album", "Album"), ("/years/2028/limits", "Years"),
      ("/people", "People"), ("/account", ""), ("/replay", ""),
    ] {
      tab.visit(screen)
      expect tab.texts(css("nav [aria-current=page]")).join(" ") == marked
    }
  })
}
