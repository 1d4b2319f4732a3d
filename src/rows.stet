// The rows that the server saves. A form shows the message that follows each `where`.
import server/store

pub type YearNumber = Int where 1000 <= it <= 9999, "Enter a year with four digits."
pub type IssueCount = Int where 1 <= it <= 12, "A year has from 1 to 12 issues."

// A year is open until it has an announcement. The subjects that it got are marked by their status.
pub data Year { issues: IssueCount, limits: Limits = Map(), announcement: Announcement? = none }

// Most requests read every year, so the large parts are Frozen, and aren't copied with it.
pub data Announcement {
  at: Moment,
  by_id: Text,
  passed_over: Frozen<List<PassedOver>>,
  // The title that each rival had at the time, by its number.
  rival_titles: Frozen<Map<Int, Text>>,
}

// A subject that was ticked for a year, and was left out of the plan when that was announced.
// Hundreds of losers can share hundreds of rivals, so those are listed by number. `limit` is the
// year's limit on the theme that it had then, if that had been reached.
pub data PassedOver { subject: Heading, votes: Int, rivals: List<Int>, limit: ThemeLimit? = none }

pub fn Announcement.titles_of(self, rivals: [Int]) -> List<Text> {
  rivals.map(
    rival => copy (@rival_titles.value.get(rival) else panic("each rival's title is saved"))
  )
}

// A subject, with the title that it had at the time.
pub data Heading { key number: Int, title: Text }

pub type Title = Text
  where not it.is_blank() and it.char_count() <= 60, "Enter a title of up to 60 characters."

pub type Story = Text where it.char_count() <= 2_000, "Keep this to 2,000 characters."
pub type AnniversaryYear = Int where 1 <= it <= 9999, "Enter a year from 1 to 9999."
pub type TickedYears = List<YearNumber> where not it.is_empty(), "Tick at least one year."

// A theme chooses the picture on a subject's stamp, and the limit that it counts against.
pub type Theme = history | people | nature | places | science | arts | sport | transport | festivals

// The most subjects that a year may have of each theme. One that isn't here has no limit.
pub type Limits = Map<Theme, Limit>
pub type Limit = Int where 1 <= it <= 12, "A limit is from 1 to 12 subjects."

// One of a year's limits, as a screen names it.
pub data ThemeLimit { theme: Theme, most: Limit }

// The part of a subject that people write.
pub data Details {
  title: Title,
  theme: Theme,
  story: Story = "",
  anniversary_of: AnniversaryYear? = none,
  years: TickedYears,
}

// A merged subject was a duplicate of the one numbered `kept`, which was given its votes.
pub type Status = proposed | withdrawn | announced(year: Int) | merged(kept: Int)

pub data Subject {
  proposer_id: Text,
  proposed_at: Moment,
  details: Details,
  status: Status = :proposed,
}

pub type RemarkText = Text
  where not it.is_blank() and it.char_count() <= 1_000, "Write a remark of up to 1,000 characters."

pub data Remark { author_id: Text, at: Moment, text: RemarkText }

// ## What earlier releases saved

pub Announcement is store.Row {
  version = 2

  fn upgrade(take old: AnnouncementV1) -> Announcement {
    var passed_over = List<PassedOver>(), rival_titles = Map<Int, Text>()
    for loss in old.passed_over {
      for rival in loss.rivals { rival_titles[rival.number] = rival.title }
      rivals = loss.rivals.map(it => it.number)
      passed_over.push(PassedOver { subject: loss.subject, votes: loss.votes, rivals })
    }

    Announcement {
      at: old.at,
      by_id: old.by_id,
      passed_over: Frozen.of(passed_over),
      rival_titles: Frozen.of(rival_titles),
    }
  }
}

data AnnouncementV1 { at: Moment, by_id: Text, passed_over: List<PassedOverV1> }
pub AnnouncementV1 is store.Row

data PassedOverV1 { subject: Heading, votes: Int, rivals: List<Heading> }
