// A slow model of the plan, and the small committees that it's tried on. The tests of the planner,
// its moves, its advice and whole histories all use these.
import ./planner { Contender, Plan, Room, Rooms }
import ./rows { Limit, Limits, Theme }

// ## The model
// It tries every arrangement, and has to share no code with the planner.

// Tries each year for each subject in turn. `taken` has the year and theme of those before them.
pub fn can_fit(rooms: Rooms, subjects: [Contender], taken: List<(Int, Theme)> = []) -> Bool {
  first = subjects.first() else return true
  first.years.any(year => {
    room = rooms.get(year) else return false
    taken.count(it => it.0 == year) < room.issues
      and room.limits.get(first.theme) != taken.count(it => it == (year, first.theme))
      and can_fit(rooms, subjects[1..], taken: taken + [(year, first.theme)])
  })
}

// Each has the earliest of its years that leaves room for the rest, given the years of those ahead.
pub fn earliest_years(rooms: Rooms, admitted: [Contender]) -> List<Int> {
  var taken = List<(Int, Theme)>()
  for i, subject in admitted {
    possible = subject.years.filter(year => {
      can_fit(rooms, [Contender { ..subject, years: [year] }] + admitted[i + 1..], taken: taken)
    })

    taken.push((possible.min() else panic("they all got in"), subject.theme))
  }

  taken.map(it => it.0)
}

// ## Committees to plan

pub type Few = Size where it <= 2
pub type DrawnLimit = Limit where it <= 2
pub data DrawnYear { issues: Size where it <= 3, limits: [DrawnLimit?; 3] }
pub data Drawn { votes: Few, theme: Few, ticks: [Bool; 4] }

// The years are 0 to 3, and the themes are the first three.
pub data Committee { years: [DrawnYear; 4], has_limits: Bool, subjects: [Drawn; 8] }

pub fn Committee.rooms(self) -> Rooms {
  var rooms = Rooms()
  for year, drawn in @years {
    var limits = Limits()
    for i, limit in drawn.limits {
      if @has_limits and limit is some(most) { limits[Theme.all[i]] = most }
    }

    rooms[year] = Room { issues: drawn.issues, limits }
  }

  rooms
}

pub fn Committee.plan(self) -> Plan {
  themed_plan(
    @rooms(),
    @subjects.map(
      it => (Size(it.votes), Theme.all[it.theme], [0, 1, 2, 3].filter(year => it.ticks[year]))
    ),
  )
}

// Numbers the subjects in the order that they're given.
pub fn themed_plan(rooms: Rooms, subjects: [(Size, Theme, List<Int>)]) -> Plan {
  var contenders = List<Contender>()
  for i, (votes, theme, years) in subjects {
    contenders.push(Contender { number: i + 1, votes, theme, years })
  }

  planner.draw_up(rooms, contenders)
}
