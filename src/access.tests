import calls { Edit }
import server/access_test { Customer }
import server/scenarios { anonymous, move_clock }
import server/two_worlds
import ./helpers {
  change_subject, details_of, heading_of, invited, joined, merge_of, proposed, secretary_with_years,
  signed_in, vote,
}
import ./main { play }
import ./merges
import ./people
import ./subjects { Details, Theme }
import ./votes
import ./years { LimitField }

// This fails if a user can see or change what's another's, or use what's only for staff. It finds
// each export by itself. What the whole committee is meant to share is listed here.
test "each route keeps users apart" with scenarios {
  set_time_limit(5m)
  access_test.run(play_with_years, set_up_users, [
    :shared("/_calls/reset/*"),
    :shared("/_calls/years/list"),
    :shared("/_calls/album/all"),
    :shared("/_calls/cards/all"),
    :shared("/_calls/dossier/of"),
    :shared("/_calls/remarks/add"),
    :shared("/_calls/remarks/list"),
    :shared("/_calls/replay/steps"),
    :shared("/_calls/votes/set"),
  ])
}

// The test above lets a `:shared` route send anything. This one plays a scene twice, changing only
// a secret, and fails if any route then sends an outsider something different.
test "only staff can tell what a member's email address is" with scenarios {
  set_time_limit(5m)
  two_worlds.run(play_with_years, worlds => {
    (admin, (bo, _)) = (signed_in("admin"), invited("bo"))
    _ = worlds.secretly_either(
      owner: admin,
      outsiders: [bo, anonymous()],
      () => admin.post_call(Server.people.invite("Ann", "ann@example.com", :member)),
      () => admin.post_call(Server.people.invite("Ann", "amy@example.com", :member)),
    )

    // The test can't make up these writes by itself. Bo's first two are accepted.
    details = Details { ..details_of("ann@example.com", [2028]), story: "amy@example.com" }
    renaming = Edit.of(details, details_of("amy@example.com", [2028]))
    for (outsider, status) in [(copy bo, 200), (anonymous(), 401)] {
      expect outsider.post_call(Server.subjects.propose(details)).status() == status
      expect outsider.post_call(Server.subjects.revise(1, renaming)).status() == status
      _ = outsider.post_call(Server.years.open(2030, 1))
      _ = outsider.post_call(Server.years.set_limits(2028, limiting_all()))
    }
  })
}

test "nobody can tell which member cast a vote, not even an admin" with scenarios {
  set_time_limit(5m)
  two_worlds.run(play_with_years, worlds => {
    (ann, bo, cy, admin) = (joined("ann"), joined("bo"), joined("cy"), signed_in("admin"))
    _ = proposed(cy, "Bees", [2028])
    voting = Server.votes.set(1, "Bees", true)
    _ = worlds.secretly_either(
      owner: ann,
      outsiders: [copy cy, copy admin],
      () => ann.post_call(voting),
      () => bo.post_call(voting),
    )

    // Whether a subject can be renamed depends on its votes.
    renaming = Edit.of(details_of("Bees", [2028]), details_of("Wasps", [2028]))
    for outsider in [copy cy, copy admin] {
      _ = outsider.post_call(Server.subjects.revise(1, renaming))
      _ = outsider.post_call(Server.subjects.propose(details_of("Owls", [2028])))
      _ = outsider.post_call(Server.years.set_limits(2028, limiting_all()))
    }
  })
}

test "nor can they tell whose vote a merge has moved" with scenarios {
  set_time_limit(5m)
  two_worlds.run(play_with_years, worlds => {
    (ann, bo, cy, admin) = (joined("ann"), joined("bo"), joined("cy"), signed_in("admin"))
    for title in ["Bees", "Honeybees"] { _ = proposed(cy, title, [2028]) }
    vote(cy, "Bees")
    voting = Server.votes.set(2, "Honeybees", true)
    _ = worlds.secretly_either(
      owner: ann,
      outsiders: [copy cy, copy admin],
      () => ann.post_call(voting),
      () => bo.post_call(voting),
    )

    merging = Server.merges.merge(merge_of(admin, "Honeybees", "Bees"))
    expect cy.post_call(merging).status() == 403 and admin.post_call(merging).status() == 200
    for outsider in [copy cy, copy admin] {
      _ = outsider.post_call(Server.years.set_limits(2028, limiting_all()))
    }
  })
}

fn limiting_all() -> Edit<List<LimitField>> {
  Edit.of(
    Theme.all.map(theme => LimitField { theme, most: none }),
    Theme.all.map(theme => LimitField { theme, most: 1 }),
  )
}

// List what a lower role may use after `except`, so that a route that's added later is refused too.
const only_for_admins = """
  /_calls/people/* except /_calls/people/list /_calls/people/invite /_calls/people/withdraw
  /_calls/people/set_disabled
  """

// A `:shared` route isn't tried by visitors, so this says that they may only sign in.
const only_for_members = """
  /_calls/* except /_calls/account/sign_in /_calls/reset/* /_calls/session /_calls/sign_out
  """

fn play_with_years(scene: fn()) {
  play(() => {
    _ = secretary_with_years([3, 3])

    // In 2028 an announcement rules out no year, so the test can make one up.
    move_clock(365 * 24h)
    scene()
  })
}

// This is called for each of two users, on one server. If the test can't make an export work, it
// prints a line to add here, and a release waits for that.
fn set_up_users(name: Str) -> Customer {
  (user, signed_out, admin) = (joined(name), joined("old-{name}"), signed_in("admin"))
  expect signed_out.post("/_calls/sign_out", "").status() == 204
  ((clerk, _), (leaver, leaver_id)) =
    (invited("clerk-{name}", :secretary), invited("left-{name}", :secretary))
  _ = proposed(user, "{name}s", [2028])
  vote(user, "{name}s")
  heading = heading_of(user, "{name}s")
  user.send(Server.subjects.withdraw(heading))
  admin.send(Server.subjects.reinstate(heading))

  // An edit only works once, so each of these has a subject of its own.
  for theme in Theme.all {
    number = proposed(user, "{name} {theme.name}", [2028])
    change_subject(user, number, it => { it = Details { ..it, theme, anniversary_of: 1928 } })
  }

  Customer {
    people: [user],
    staff: [copy admin, copy clerk],  // They may see every user's data.
    staff_only: [
      "/_calls/announcements/*",
      "/_calls/merges/*",
      "/_calls/people/*",
      "/_calls/subjects/reinstate",
      "/_calls/years/* except /_calls/years/list",
    ],
    refused: [
      (signed_out, "/_calls/account/my_name"),
      (clerk, only_for_admins),
      (anonymous(), only_for_members),
    ],
    leavers: [(leaver, admin.new_call(Server.people.set_disabled(leaver_id, true)))],
  }
}
