# Notes

## Open questions for the owner
None.

## Rules that must always hold
A year is *open* until the secretary announces it. One subject is *better supported* than another if it has more votes, or as many and was proposed earlier. An arrangement has *room* only if it keeps within every year's issues and its limits.

### The plan
1. A subject is only planned for an open year that's ticked for it, and for no more than one.
2. No year, planned or announced, has more subjects than it has issues, or more of a theme than its limit.
3. A subject is left out only if no rearrangement of the better-supported subjects in the plan, among their open ticked years, makes room for it.
4. Every member can see which subjects crowded out each one that's left out. They're just the better-supported planned subjects of which it could replace any one, with the rest rearranged.
5. Support earns the earlier year. Best supported first, each subject that got in has the earliest of its open ticked years that leaves room for all the others that got in, given the years of those ahead of it. So none could have an earlier year by rearranging only less-supported subjects, with all of them staying in the plan.
6. The replay, and the moves on a subject's own screen, end at the years that the plan shows, and give a true reason for each move. They name the limit where one forced the move.

### Announcements
7. What's announced for a year is what the plan had for it, and what the secretary saw, stories and limits included. Announcing changes nothing else about the year or its subjects.
8. Announcing a year leaves the plan for the later years just as it was.
9. Once a year is announced, nothing can move, remove, change or add to its subjects, or change its limits. No subject is announced twice.
10. Years are announced one at a time, earliest first.
11. An announcement never rules out a year that its confirmation didn't name.

### Votes and subjects
12. Nobody has two votes for one subject, and nobody casts or takes back someone else's vote. Only a merge moves one, from the duplicate to the kept subject.
13. Nobody is shown how another member voted.
14. A subject keeps its proposer and its place in the order of proposals. A new one comes after all the others.
15. No proposal, renaming or reinstating gives a subject the title of another that's under consideration, which would split its votes.
16. A proposal, or an edit that changes the anniversary or the ticks, leaves the subject with no anniversary, or with one of a year before every year that's ticked.

### Merges
17. A merge loses nobody's support: whoever was for the duplicate is then for the kept subject. Someone who was for both has one vote.
18. A merged duplicate is never planned or announced. It never changes again, and can't be voted for.
19. A merge is of two different subjects that are both under consideration, with the titles that the secretary saw. It changes nothing about the kept subject but its votes.

### Screens
20. Every link that the app shows opens the screen that it names.

### Who may do what
| Who | May |
|-|-|
| A visitor | Sign in, and nothing else. Nobody joins without an invitation |
| A member | See the plan, its limits, the subjects and the announcements. Propose, vote and discuss. Edit or withdraw their own subjects, and delete their own remarks |
| The secretary | Do all that a member may. Open, resize, remove and announce years, and set or clear their limits. Edit, withdraw or merge any subject that's under consideration, reinstate one that's withdrawn, and delete any remark. Invite and disable members |
| An admin | Do all that the secretary may, and give out roles |

## Other rules that a user would notice
- A year may have an unused issue that another arrangement would have filled, since no subject is moved just to fill one. An issue also goes unused before a limit is broken.
- A subject needs no votes to get in.
- A member has one vote for each subject, for as many subjects as they like. Proposing a subject doesn't count as voting for it.
- Members see totals, and their own votes. Totals change as people vote, so someone who watches closely may guess who did.
- The total after a merge shows how many had voted for both subjects, which the owner accepts. The merge's confirmation doesn't preview it.
- Disabling an account keeps its votes and its subjects.
- A subject's proposer ticks its years, and the secretary can correct them. Other members ask for a change in its discussion.
- A proposal needs a theme, and its form starts with none chosen.
- An anniversary can be of any year from 1 to the one before the subject's first tick. A refusal is shown beside that field, and what was typed stays.
- A tick for a closed year counts for that too. The form shows its box while it's in the anniversary's way, so that it can be unticked.
- A subject that an earlier release saved with a later anniversary stays as it is. It can be edited in other ways, reinstated and announced.
- A member may add up to 100 subjects and 300 remarks in any 24 hours. A withdrawn or merged subject counts, and a deleted remark doesn't. The secretary has no limit.
- A year has 1 to 12 issues. It can't be opened if it's over (in UTC), is more than 30 years away, or comes before a year that's been announced.
- An open year can limit each theme to between 1 and 12 subjects, which may be more than its issues. One figure can be filled in for all nine. A year starts with no limits, also when it's reopened, and resizing it keeps them.
- A move names a limit when the subject has to leave a year because another of its theme is coming in, and the theme is at its limit there. That holds even if the year is full too, unless the limit is as large as the year's issues, since such a limit forces nothing. Taking a first place isn't a move, and names none.
- For each of a loser's open ticked years, its screen names the limit if its theme has reached it in the plan, and otherwise says that the year is full.
- An announcement is stopped if the year's issues or limits, or a stamp's title, theme, anniversary or story, have changed since the secretary saw them. A change to its ticks, to another year's subjects or limits, or to who is left out doesn't stop it.
- If an issue will go unused, the announcing screen names the losers that are ticked for that year, and the limit that keeps each out.
- If an announcement would rule out years that could still be opened, its screen and its confirmation name them, and say that they can never be planned afterwards. The secretary may still go ahead. If it would by then rule out another year, it's stopped, with a message that asks them to look again. It isn't stopped if it would rule out fewer.
- A year that ends without being announced stays open, and is marked as overdue. It can be ticked, and takes subjects like any other, until it's announced or removed.
- A year with no subjects can't be announced, but it can be removed. A year that's only partly filled can be announced, and its other issues go unused.
- Removing a year keeps its ticks, which count again if it's reopened. It erases the year's limits, so it's stopped if they or its issues have changed since the secretary saw them.
- A removal's confirmation says that the year's subjects may crowd out less-supported ones in other years. If the year has limits, it says that they'll be erased. If the year is over by the server's date, it says that it can never be opened again, and a removal is stopped if the year has ended since its confirmation was shown.
- Only open years can be ticked. A subject whose years have all closed drops out of the ranking until another is ticked, and keeps its votes.
- A title that's taken is refused with a message that gives the other subject's. README.md says when two count as the same. Subjects that an earlier release saved with titles that now clash stay as they are, and can be voted for, edited and merged.
- A title of nothing but spaces, U+2800 and invisible characters is refused as blank.
- Control characters and marks that change the direction of text are dropped from a new title.
- Once another member has voted for a subject, only the secretary can change its title or its theme. A vote that came by a merge counts for that too. A vote is refused if the title has changed since the voter saw it, but not if the theme has.
- After others have voted, a proposer can still change a subject's years, anniversary and story, or withdraw it. It keeps its votes when it's edited.
- A renamed subject keeps its place in the order of proposals, and so in ties.
- A remark can be deleted but not edited. A discussion stays open after its subject is announced, withdrawn or merged. An empty one only asks members to speak up while its subject is under consideration.
- The album keeps who was crowded out of each year, by whom, and whether its theme had reached its limit, as it stood at the announcement. It shows the year's limits too. If a loser had more than 12 rivals, the album counts them, and its own screen names them.
- A withdrawn subject stays in the list, and can't be edited unless it's reinstated. It can't be reinstated while another has its title.
- Voting on a subject ends when it's announced or withdrawn. One that's reinstated has its votes and its place in the order again.
- A merged duplicate stays in the list, marked as merged, with its story and its discussion. It has no rank and 0 votes, since they've moved, and its title is free.
- A vote for a merged duplicate, or taking one back there, is refused with a message that names the subject that it was merged into.
- A duplicate's screen and the kept subject's link to each other. If the kept one is merged in its turn, all its votes move on, and each link stays as it was.
- A subject with no open year is still under consideration, so it can be merged or kept. The kept subject gains none of the duplicate's ticks.
- A merge is stopped if either title has changed since the secretary saw it, but not by any other edit or by a vote.
- Withdrawing the kept subject doesn't bring the duplicate back.
- The plan's list of those left out gives each one's theme.
