# Notes

## Rules that must always hold
A year is *open* until the secretary announces it. One subject is *better supported* than another if it has more votes, or as many and was proposed earlier. An arrangement has *room* only if it keeps within every year's issues and its limits.

### The plan
1. A subject is only planned for an open year that's ticked for it, and for no more than one.
2. No year, planned or announced, has more subjects than it has issues, or more of a theme than its limit.
3. A subject is left out only if no rearrangement of the better-supported subjects in the plan, among their open ticked years, makes room for it.
4. Every member can see which subjects crowded out each one that's left out. They're just the better-supported planned subjects of which it could replace any one, with the rest rearranged.
5. Support earns the earlier year. Best supported first, each subject that got in has the earliest of its open ticked years that leaves room for all the others that got in, given the years of those ahead of it. So none could have an earlier year by rearranging only less-supported subjects, with all of them staying in the plan.
6. The replay, and the moves on a subject's own screen, end at the years that the plan shows, and give a true reason for each move. They name the limit where one forced the move.

### Announcements
7. What's announced for a year is what the plan had for it, and what the secretary saw, stories and limits included. Announcing changes nothing else about the year or its subjects.
8. Announcing a year leaves the plan for the later years just as it was.
9. Once a year is announced, nothing can move, remove, change or add to its subjects, or change its limits. No subject is announced twice.
10. Years are announced one at a time, earliest first.
11. An announcement never rules out a year that its confirmation didn't name.

### Votes and subjects
12. Nobody has two votes for one subject, and nobody casts or takes back someone else's vote. Only a merge moves one, from the duplicate to the kept subject.
13. Nobody is shown how another member voted.
14. A subject keeps its proposer and its place in the order of proposals. A new one comes after all the others.
15. No proposal, renaming or reinstating gives a subject the title of another that's under consideration, which would split its votes.
16. A proposal, or an edit that changes the anniversary or the ticks, leaves the subject with no anniversary, or with one of a year before every year that's ticked.

### Merges
17. A merge loses nobody's support: whoever was for the duplicate is then for the kept subject. Someone who was for both has one vote.
18. A merged duplicate is never planned or announced. It never changes again, and can't be voted for.
19. A merge is of two different subjects that are both under consideration, with the titles that the secretary saw. It changes nothing about the kept subject but its votes.

### Screens
20. Every link that the app shows opens the screen that it names.

## Who may do what
| Who | May |
|-|-|
| A visitor | Sign in, and nothing else. Nobody joins without an invitation |
| A member | See the plan, its limits, the subjects and the announcements. Propose, vote and discuss. Edit or withdraw their own subjects, and delete their own remarks |
| The secretary | Do all that a member may. Open, resize, remove and announce years, and set or clear their limits. Edit, withdraw or merge any subject that's under consideration, reinstate one that's withdrawn, and delete any remark. Invite and disable members |
| An admin | Do all that the secretary may, and give out roles |

## Other rules that a user would notice

### People
- Inviting someone again, before they've accepted, sets their role afresh. Deleting an invitation ends its link, and the address can be invited again.
- An invitation that bounced still shows as invited.
- A disabled member can't sign in, but their votes still count and their subjects are still theirs.

### Years and their limits
- A year has 1 to 12 issues. It can't be opened if it's over (in UTC), is more than 30 years away, or comes before a year that's been announced.
- A year that ends without being announced is marked as overdue, and is open like any other until it's announced or removed.
- An open year can limit each theme to between 1 and 12 subjects, which may be more than its issues. One figure can be filled in for all nine. A year starts with no limits, and resizing it keeps them.
- Removing a year erases its limits but keeps its ticks, which count again if it's reopened. The confirmation warns that its subjects may crowd out less-supported ones in other years, that any limits will be erased, and, if the year is over by the server's date, that it can never be opened again. The removal is stopped if the year has ended since then, or its issues or limits have changed.

### Proposing and editing
- A proposal needs a theme, and its form starts with none chosen.
- A member may add up to 100 subjects and 300 remarks in any 24 hours. A withdrawn or merged subject counts, and a deleted remark doesn't. The secretary has no limit.
- Control characters and marks that change the direction of text are dropped from a new title. One of nothing but spaces, U+2800 and invisible characters is refused as blank, and one that's taken is refused with the other subject's title.
- An announced subject's title can be proposed again, and so can a withdrawn or merged one's.
- An anniversary can be of any year from 1 to the one before the subject's first tick, even if that tick's year has closed. A refusal is shown beside the field, and what was typed stays. The form shows a closed year's box while its tick is in the way, so that it can be unticked.
- A subject that an earlier release saved with a later anniversary, or with a title that now clashes or counts as blank, is used like any other. Only an edit to its anniversary or ticks has to put the anniversary right, and only a new title or a reinstating needs a free title.
- Once another member has voted for a subject, even by way of a merge, its proposer can no longer change its title or its theme. They can make any other edit, and no edit costs it its votes.
- A withdrawn subject stays in the list, and can't be edited or voted on. If it's reinstated, it has its votes again.

### Voting and discussing
- A member has one vote for each subject, for as many subjects as they like, and sees their own votes beside the totals. Proposing a subject doesn't count as voting for it.
- A vote is refused if the title has changed since the voter saw it, but not if the theme has. Taking a vote back isn't stopped by either.
- A remark can be deleted but not edited. A discussion stays open after its subject is announced, withdrawn or merged. An empty one only asks members to speak up while its subject is under consideration.

### The plan and its explanations
- A subject needs no votes to get in. One whose years have all closed drops out of the ranking until another is ticked. It keeps its votes, and can still be merged or kept.
- A year may have an unused issue that another arrangement would have filled, since no subject is moved just to fill one.
- The plan lists each loser with its theme. For each of its open ticked years, its own screen names the limit if its theme has reached it in the plan, and otherwise says that the year is full.
- A loser may be told that it needs more votes than the committee can give.
- A move names a limit when the subject has to leave a year because another of its theme is coming in, and the theme is at its limit there. That holds even if the year is full too, unless the limit is as large as the year's issues, since such a limit forces nothing. Taking a first place isn't a move, and names none.

### Merging
- A merge's confirmation doesn't preview the total. The total afterwards shows how many had voted for both subjects, which the owner accepts.
- The kept subject gains none of the duplicate's ticks. The duplicate stays in the list, marked as merged, with its story and its discussion, no rank and 0 votes, even if the kept one is withdrawn.
- The two subjects' screens link to each other, and a vote for the duplicate, or taking one back there, is refused with the kept one's title. If the kept one is merged in its turn, all its votes move on, but the duplicate's link and refusal still name it.

### Announcing
- A year with no subjects can't be announced. One that's partly filled can, and its other issues go unused. The announcing screen then names the losers that are ticked for that year, and the limit that keeps each out.
- If an announcement would rule out years that could still be opened, its screen and its confirmation name them, and say that they can never be planned afterwards. The secretary may still go ahead.
- An announcement is stopped, and the secretary is asked to look again, if the year's issues, limits, stamps or stories have changed since they saw them, or if it would now rule out another year. A change to ticks, to other years or to who is left out doesn't stop it by itself, and nor does ruling out fewer years.
- The album shows each year's limits, and who was crowded out of it, by whom and at what limit, as it all stood at the announcement. If a loser had more than 12 rivals, the album counts them, and its own screen names them.
