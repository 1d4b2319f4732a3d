// The years that have been announced, as their announcements recorded them.
import server/backend { User }
import ./account
import ./rows { Announcement, Limits, PassedOver, ThemeLimit }
import ./state { State }

// A loser with more rivals than this only has them counted. Its own screen names them all.
const most_rivals_named = 12

// A subject can lose in every year, and be the rival of hundreds. So each title is sent once, and
// elsewhere it's given by its position in `titles`. The latest year comes first.
pub data Album { years: List<AnnouncedYear>, titles: List<Text> }

pub data AnnouncedYear {
  key year: Int,
  at: Moment,
  by: Text,
  limits: Limits,
  passed_over: List<Loser>,
}

pub data Loser { key number: Int, title: Size, votes: Int, rivals: Rivals, limit: ThemeLimit? }
pub type Rivals = named(titles: List<Size>) | counted(Int)

export query all(_: User, db: State) -> Album {
  var years = List<AnnouncedYear>(), positions = Map<Text, Size>()
  for row in db.years.all().reversed() {
    record = row.value().announcement else continue
    var passed_over = List<Loser>()
    for loss in record.passed_over.value {
      passed_over.push(loser_in(record, loss, edit positions))
    }

    years.push(AnnouncedYear {
      year: row.key(),
      at: record.at,
      by: account.name_of(db, record.by_id),
      limits: row.value().limits,
      passed_over,
    })
  }

  Album { years, titles: positions.keys() }
}

fn loser_in(record: Announcement, loss: PassedOver, edit positions: Map<Text, Size>) -> Loser {
  rivals: Rivals = if loss.rivals.size <= most_rivals_named {
    :named(record.titles_of(loss.rivals).map(title => position_of(title, edit positions)))
  } else {
    :counted(loss.rivals.size)
  }

  title = position_of(loss.subject.title, edit positions)
  Loser { number: loss.subject.number, title, votes: loss.votes, rivals, limit: loss.limit }
}

fn position_of(title: Str, edit positions: Map<Text, Size>) -> Size {
  next = positions.size
  positions.get_or_insert(title, next)
}
