// The helpers that scenes share. A scene runs inside `play`, from main.tests, and many start from a
// committee in example.tests. A helper that two test files need goes here.
//
// `Server.FILE.NAME(…)` makes the call that the page would. A client's `send` sends it and returns
// the result, or fails as it would on the page. `post_call` returns the whole reply.
import calls { Edit, Seen }
import test_tabs { BrowserTab, css }
import server/scenarios {
  Checkpoint, TestClient, anonymous, as_user, becomes_true, checkpoint, last_as_reply,
}
import ./account
import ./album { Album, AnnouncedYear }
import ./announcements
import ./cards { Card }
import ./dossier
import ./merges { Merge }
import ./people
import ./reset
import ./roles { Role }
import ./rows { Details, Heading, IssueCount, Limit, Theme, ThemeLimit }
import ./subjects
import ./votes
import ./years { LimitField }

// ## People

// The settings in `play` add an admin, who is `signed_in("admin")`.
pub fn signed_in(name: Str) -> TestClient {
  signing_in = Server.account.sign_in("{name}@example.com", "a-password")
  as_user(name).with_login(anonymous().post_call(signing_in))
}

// Returns a new member, who has been invited and has signed in.
pub fn joined(name: Str) -> TestClient { invited(name).0 }

// Returns someone whom the admin has invited, and their account's id.
pub fn invited(name: Str, role: Role = :member) -> (TestClient, Text) {
  (admin, since) = (signed_in("admin"), checkpoint())
  admin.send(Server.people.invite(name, "{name}@example.com", role))
  anonymous().send(Server.reset.set_password(mailed_code(name, since), "a-password"))
  (signed_in(name), id_of(admin, name))
}

pub fn id_of(staff: TestClient, name: Str) -> Text {
  everyone = staff.send(Server.people.list())
  copy (everyone.first_where(it => it.email == "{name}@example.com") else panic("not listed")).id
}

// Returns the code that ends the link in the newest mail to them.
pub fn mailed_code(name: Str, since: Checkpoint) -> Text {
  to_them: Text = "MAIL {name.lower_ascii()}@example.com"
  expect becomes_true(20s, () => not since.outgoing_calls(to_them).is_empty())
  line = copy last_as_reply(since.outgoing_calls(to_them)).body.lines()[0]
  Text(line.cut('#').1 else panic("the mail starts with a link"))
}

// ## Years

// Returns Sue, the secretary, once she has opened a year for each count of issues, from 2028 on.
pub fn secretary_with_years(issue_counts: [IssueCount]) -> TestClient {
  (sue, _) = invited("sue", :secretary)
  for i, issues in issue_counts { sue.send(Server.years.open(2028 + i, issues)) }
  sue
}

// Sets or clears one limit, and leaves the year's others alone.
pub fn set_limit(staff: TestClient, year: Int, theme: Theme, most: Limit?) {
  was = staff.send(Server.years.limit_fields(year))
  now = was.map(it => if it.theme == theme { LimitField { theme, most } } else { it })
  _ = staff.send(Server.years.set_limits(year, Edit.of(was, now)))
}

pub fn remove_year(staff: TestClient, year: Int) {
  listed = staff.send(Server.years.list())
  seen = Seen.of(listed.first_where(it => it.year == year) else panic("it isn't open"))
  staff.send(Server.years.remove(seen))
}

// ## Subjects and votes

pub fn details_of(title: Str, years: [Int], theme: Theme = :history) -> Details {
  Details {
    title: rows.Title.of(title) else panic("not a title"),
    theme,
    years: years.map(year => rows.YearNumber(year)),
  }
}

// Returns the subject's number.
pub fn proposed(member: TestClient, title: Str, years: [Int], theme: Theme = :history) -> Int {
  member.send(Server.subjects.propose(details_of(title, years, theme: theme)))
}

pub fn card_of(member: TestClient, title: Str) -> Card {
  listed = member.send(Server.cards.all())
  copy (listed.first_where(it => it.title == title) else panic("it isn't listed"))
}

pub fn change_subject(member: TestClient, number: Int, change: fn(edit Details)) {
  was = member.send(Server.dossier.of(number)).details
  var now = copy was
  change(edit now)
  _ = member.send(Server.subjects.revise(number, Edit.of(was, now)))
}

pub fn heading_of(member: TestClient, title: Str) -> Seen<Heading> {
  Seen.of(Heading { number: card_of(member, title).number, title })
}

pub fn withdraw_subject(member: TestClient, title: Str) {
  member.send(Server.subjects.withdraw(heading_of(member, title)))
}

pub fn reinstate_subject(member: TestClient, title: Str) {
  member.send(Server.subjects.reinstate(heading_of(member, title)))
}

pub fn vote(member: TestClient, title: Str, is_for: Bool = true) {
  member.send(Server.votes.set(card_of(member, title).number, title, is_for))
}

pub fn merge_of(member: TestClient, duplicate: Str, kept: Str) -> Seen<Merge> {
  Seen.of(Merge {
    duplicate: heading_of(member, duplicate).value,
    kept: heading_of(member, kept).value,
  })
}

pub fn merge_into(member: TestClient, duplicate: Str, kept: Str) {
  member.send(Server.merges.merge(merge_of(member, duplicate, kept)))
}

// ## Announcements

pub fn announce_year(secretary: TestClient, year: Int) {
  seen = Seen.of(secretary.send(Server.announcements.preview(year)))
  ruled_out = secretary.send(Server.years.ruled_out_by(year))
  secretary.send(Server.announcements.announce(seen, ruled_out))
}

// A loser in the album, with its own title and its few rivals' looked up.
pub data Loss { subject: Heading, votes: Int, rivals: List<Text>, limit: ThemeLimit? = none }

pub fn losses_in(album: Album, record: AnnouncedYear) -> List<Loss> {
  record.passed_over.map(loser => {
    :named(rivals) = loser.rivals else panic("it has too many rivals to name")
    Loss {
      subject: Heading { number: loser.number, title: album.titles[loser.title] },
      votes: loser.votes,
      rivals: rivals.map(rival => copy album.titles[rival]),
      limit: loser.limit,
    }
  })
}

// ## Screens

pub fn sign_in_by_form(tab: BrowserTab, name: Str, password: Str) {
  tab.type("Email", "{name}@example.com")
  tab.type("Password", password)
  tab.click("Sign in")
}

// The titles on each year's stamps.
pub fn stamps_in(tab: BrowserTab, years: [Int]) -> List<Text> {
  years.map(year => tab.texts(css("#year-{year} .caption")).join(", "))
}
