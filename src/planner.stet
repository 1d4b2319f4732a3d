// Decides which subjects get in, and in which years. It works on plain values, and knows nothing of
// the store. A subject is known here by its rank, which is its position in order of support.

// How many issues each open year has. Any other year has none.
pub type Issues = Map<Int, Size>

// `number` is the subject's place in the order of proposals.
pub data Contender { number: Size, votes: Size, years: List<Int> }

// A subject taking a year. `from` is none for the one that's being admitted.
pub data Move { rank: Size, from: Int?, to: Int }

// What happened when a subject's turn came. If it got in, `moves` are those that made room for it,
// and then its own. If it didn't, `rivals` are the subjects that crowded it out.
pub data Turn { moves: List<Move> = [], rivals: List<Size> = [] }

// Each list is by rank. A subject's place is its year, or none if it's left out.
pub data Plan { ranked: List<Contender>, places: List<Int?>, turns: List<Turn> }

pub fn draw_up(issues: Issues, contenders: [Contender]) -> Plan {
  ranked = contenders.sorted_by(it => (-Int(it.votes), it.number))
  var places = List<Int?>.filled(ranked.size, none), turns = List<Turn>()
  for rank in 0..ranked.size { turns.push(admit(issues, ranked, edit places, rank)) }
  Plan { ranked, places, turns }
}

// Gives the newcomer a place if any rearrangement has one. It fills the earliest year that it can,
// since an issue that's still unused when its year is announced is lost.
fn admit(issues: Issues, ranked: [Contender], edit places: List<Int?>, newcomer: Size) -> Turn {
  reach = explore(ranked, places, newcomer)
  with_room =
    reach.movers.keys().filter(year => places.count(it => it == year) < issues_in(issues, year))
  match with_room.min() {
    some(year) => Turn { moves: shift_into(year, reach.movers, edit places) }
    none => Turn { rivals: reach.occupants.sorted() }
  }
}

fn issues_in(issues: Issues, year: Int) -> Size { issues.get(year) else 0 }

// The years in which a free issue would let the newcomer in, each with the subject that would move
// there, and all the subjects that are in those years now.
data Reach { movers: Map<Int, Size> = Map(), occupants: List<Size> = [] }

// Starts from the newcomer's years, goes on to the other years of the subjects in those, and so on.
// It goes breadth first, so that as few subjects as possible are moved.
fn explore(ranked: [Contender], places: [Int?], newcomer: Size) -> Reach {
  var reach = Reach {}, explored = 0
  reach.add_years_of(newcomer, ranked, places)
  while explored < reach.occupants.size {
    reach.add_years_of(reach.occupants[explored], ranked, places)
    explored += 1
  }

  reach
}

fn Reach.add_years_of(edit self, mover: Size, ranked: [Contender], places: [Int?]) {
  for year in ranked[mover].years {
    if @movers.has(year) { continue }
    @movers[year] = mover
    for rank, place in places {
      if place == year { @occupants.push(rank) }
    }
  }
}

// Fills a year that has room. That frees an issue in the year that the mover left, which is filled
// in turn, until the mover is the newcomer.
fn shift_into(with_room: Int, movers: Map<Int, Size>, edit places: List<Int?>) -> List<Move> {
  var moves = List<Move>(), vacant = with_room
  loop {
    rank = movers.get(vacant) else panic("every mover comes from a year that was reached")
    from = replace(edit places[rank], vacant)
    moves.push(Move { rank, from, to: vacant })
    vacant = from else return moves
  }
}
