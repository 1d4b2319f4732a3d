// A small committee that many scenes start from. Its plan was worked out by hand:
//
//     rank  subject       votes  ticks       plan
//     1     Lighthouses   3      2028, 2029  2029, having moved from 2028 for Night Mail
//     2     Bees          2      2029, 2030  2030, having moved from 2029 for Lighthouses
//     3     Night Mail    2      2028        2028
//     4     Chess         1      2028        crowded out by Night Mail, which can go nowhere else
//     5     Comets        0      2031        2031
//     6     Owls          0      2030        crowded out by Lighthouses, Bees and Night Mail
//
// Each year has one issue, but for 2031, which has two. Bo proposes Chess, and Ann the rest.
import server/scenarios { TestClient }
import ./helpers { joined, proposed, secretary_with_years, set_limit, vote }
import ./subjects { Theme }
import ./years { IssueCount }

// Returns Sue, who is the secretary, Ann and Bo.
pub fn example_committee() -> (TestClient, TestClient, TestClient) {
  (sue, ann, bo) = (secretary_with_years([1, 1, 1, 2]), joined("ann"), joined("bo"))
  _ = proposed(bo, "Chess", [2028])
  _ = proposed(ann, "Bees", [2029, 2030])
  _ = proposed(ann, "Night Mail", [2028])
  _ = proposed(ann, "Lighthouses", [2028, 2029])
  _ = proposed(ann, "Comets", [2031])
  _ = proposed(ann, "Owls", [2030])
  for title in ["Lighthouses", "Bees", "Night Mail"] {
    vote(sue, title)
    vote(ann, title)
  }

  vote(bo, "Lighthouses")
  vote(bo, "Chess")
  (sue, ann, bo)
}

// Ann proposes these subjects in order, each with its theme, votes and ticks. The first vote for
// each is Bo's. Returns Sue and Ann.
pub fn committee_with(
  issue_counts: [IssueCount],
  subjects: [(Str, Theme, Size, List<Int>)],
) -> (TestClient, TestClient) {
  (sue, ann) = (secretary_with_years(issue_counts), joined("ann"))
  voters = [joined("bo"), copy sue, copy ann, joined("cy")]
  for (title, theme, votes, ticks) in subjects {
    _ = proposed(ann, title, ticks, theme: theme)
    for voter in voters[..votes] { vote(voter, title) }
  }

  (sue, ann)
}

// Three subjects that could each have either of two years, with no limits yet.
pub fn bees_owls_and_chess() -> (TestClient, TestClient) {
  committee_with(
    [2, 2],
    [
      ("Bees", :nature, 3, [2028, 2029]),
      ("Owls", :nature, 2, [2028, 2029]),
      ("Chess", :sport, 1, [2028, 2029]),
    ],
  )
}

// Nature is limited to 1 in 2028, which leaves an issue free there. Ferns has 2028, Bees 2029 and
// Chess 2030. Owls and Trams are left out.
pub fn limited_committee() -> (TestClient, TestClient) {
  (sue, ann) = committee_with(
    [2, 1, 1],
    [
      ("Bees", :nature, 4, [2028, 2029]),
      ("Chess", :sport, 3, [2029, 2030]),
      ("Ferns", :nature, 2, [2028]),
      ("Owls", :nature, 1, [2028]),
      ("Trams", :transport, 0, [2030]),
    ],
  )
  set_limit(sue, 2028, :nature, 1)
  (sue, ann)
}
