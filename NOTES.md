# Notes

## Open questions for the owner
The brief leaves these open. Each says what the app does today.

- **Who ticks a subject's years?** Its proposer does, and the secretary can correct them. Other members ask for a change in the subject's discussion.
- **How many votes does a member have?** One for each subject, for as many subjects as they like. Proposing a subject doesn't count as voting for it.
- **Is the ballot secret?** Members see totals, and their own votes. Totals change as people vote, so someone who watches closely may guess who did.
- **Can years be announced out of order?** No. Only the earliest open year can be announced.
- **Does more support earn an earlier year?** No. It only decides who gets in, and each ticked year counts as equally good. So a favorite may be moved to a later year, where it can still be overtaken, while a less popular subject is announced. That happens even when nobody had to move: with one issue a year, a favorite that's ticked for 2028 and 2029 gives up 2028 to a subject with no votes that's ticked for 2028 and 2030, so that 2029 is filled. The alternative is to move a subject only when there's no other way in.
- **Can a renamed subject win a tie?** Yes, it keeps its number. So a member can propose a placeholder, rename it before anyone else votes for it, and beat ideas that came in between. The alternative is to count a renamed subject as newly proposed.
- **How much can a proposer change after others have voted?** All but the title. They can rewrite the story, change the anniversary, untick years so that it can't be moved aside, or withdraw it. The alternative is to need the secretary for those too.
- **Does a year that's over still take subjects?** Yes, until it's announced or removed. It can be ticked, and as the earliest year it's filled first. The alternative is to close it when it ends.
- **Can a year be skipped?** Yes, with no warning. If 2038 is the first open year and is announced, no year before it can ever be opened. The alternative is to warn, or to allow no gaps.
- **Can an anniversary be of a year before 1000?** No, it needs four digits. Such a subject can still be ticked for the right year, but its stamp shows no age.
- **Does a subject need any votes to get in?** No. The brief leaves a subject out only for lack of room.
- **How much may one member add?** Up to 100 subjects and 300 remarks in any 24 hours, so that a misused account can't stall the app before it's disabled. A withdrawn subject counts, and a deleted remark doesn't. The secretary has no limit.
- **Do the votes of someone who has left still count?** Yes. Disabling an account keeps its votes and its subjects.

## Rules that must always hold
A year is *open* until the secretary announces it. One subject is *better supported* than another if it has more votes, or as many and was proposed earlier.

### The plan
1. A subject is only planned for an open year that's ticked for it, and for no more than one.
2. No year gets more subjects than it has issues.
3. A subject is left out only if no rearrangement of the better-supported subjects in the plan, among their open ticked years, makes room for it.
4. Every member can see which subjects crowded out each one that's left out.

### Announcements
5. What's announced for a year is what the plan had for it, and what the secretary saw. Announcing changes nothing else about the year or its subjects.
6. Once a year is announced, nothing can move, remove, change or add to its subjects. No subject is announced twice.
7. Years are announced one at a time, earliest first.

### Votes and subjects
8. Nobody has two votes for one subject, and nobody casts or takes back someone else's vote.
9. Nobody is shown how another member voted.
10. A subject keeps its proposer and its place in the order of proposals. A new one comes after all the others.

### Who may do what
| Who | May |
|-|-|
| A visitor | Sign in, and nothing else. Nobody joins without an invitation |
| A member | See the plan, the subjects and the announcements. Propose, vote and discuss. Edit or withdraw their own subjects, and delete their own remarks |
| The secretary | Do all that a member may. Open, resize, remove and announce years. Edit or withdraw any subject that's under consideration, reinstate one that's withdrawn, and delete any remark. Invite and disable members |
| An admin | Do all that the secretary may, and give out roles |

## Other rules that a user would notice
- The plan fills earlier years first, so that no issue goes unused if a rearrangement could fill it.
- A year has 1 to 12 issues. It can't be opened if it's over (in UTC), is more than 30 years away, or comes before a year that's been announced.
- An announcement is stopped if a stamp's title, theme or anniversary has changed since the secretary saw it. A change to its story or its ticks, or to who is left out, doesn't stop it.
- A year that ends without being announced stays open, and is marked as overdue.
- A year with no subjects can't be announced, but it can be removed. A year that's only partly filled can be announced, and its other issues go unused.
- Removing a year keeps its ticks, which count again if it's reopened.
- Only open years can be ticked. A subject whose years have all closed drops out of the ranking until another is ticked, and keeps its votes.
- Two subjects that are under consideration can't have the same title, so that their votes aren't split. Case, spacing, invisible characters and the style of a quote or a dash don't make titles different. Accents do, and so does a look-alike letter from another alphabet.
- Control characters and marks that change the direction of text are dropped from a new title.
- Once another member has voted for a subject, only the secretary can change its title. A vote is refused if the title has changed since the voter saw it.
- A subject keeps its votes when its years, theme or story are edited.
- A remark can be deleted but not edited. A discussion stays open after its subject is announced or withdrawn.
- The album keeps who was crowded out of each year, and by whom, as it stood at the announcement. If a loser had more than 12 rivals, the album counts them, and its own screen names them.
- A withdrawn subject stays in the list, and can't be edited unless it's reinstated. It can't be reinstated while another has its title.
- Voting on a subject ends when it's announced or withdrawn. One that's reinstated has its votes and its place in the order again.
