# Reviews

## 2027-01-09, at c760ea5
One new bug, on the page. This review looked where the one below didn't: a real browser, mail, accounts and the first release's data. The code hasn't changed since that one, so its two bugs are still open.

### Bug
**The header's "Plan" link does nothing, on any screen.** Every member will meet this.
- Input: sign in, click Subjects, Album or Years in the header, and then click Plan.
- Right answer: the plan opens. It's the app's main screen, and each of the header's other links opens its own.
- What it did: it stayed on the same screen, with no message. Chromium's console had "Error: this link has data that doesn't fit in its address, such as an empty part of its path". It was the same for a member and an admin, by keyboard, at a phone's width and in a release build. Clicking "Stamp Committee" does open the plan.

### For the owner to decide
Each of these was seen, and none breaks a rule in SPEC.md, README.md or NOTES.md.
- **Removing a year does more than its confirmation says.** That only says "Its subjects will move to their other years where there's room, or be left out." With one issue a year, Ann proposes Bees (2028 and 2029) and then Trams (2029). Removing 2028 puts Bees in the full 2029, and it's Trams that's left out. The year's limits are erased too, which isn't mentioned.
- **An announced title can be announced again, with no warning.** Bees is announced for 2028, and Bo proposes Bees for 2029. It's accepted and planned, and the screen for announcing 2029 doesn't mention the earlier stamp. That suits Christmas, but not a slip.
- **A proposer can knock out another's subject by unticking a year.** Ann's Bees (2 votes, 2028 and 2029) has moved aside for Bo's Chess (1 vote, 2028). Ann unticks 2029, so Bees takes 2028 and Chess is left out, with 2029 empty. Once 2028 is announced, that's final.
- **A bounced invitation looks like any other.** When the relay refuses the address, People still says "invited". Only the server's log says that the mail was given up on.
- **Inviting someone again resets their role.** An admin invites Di as secretary, and sends it again with the form's role left as it starts. Di is then a member.
- **A loser can be told to get a vote that nobody can give.** If all four members are for both Owls and Ferns, the screen for Ferns says "1 more vote would put it ahead of Owls."
- **The plan's screen is slow for a very large committee.** With 1,000 subjects, each ticked for 30 years, a vote for the last took 7 to 10 seconds to move its stamp in Chromium. README.md's timings are of the server alone.

### What else was tried
- In Chromium, against the built server: the links on 19 screens, double clicks, merging by keyboard, odd numbers in the forms, two people editing the same limits or ticks, signing in again under a half-written form, a second member on the same browser, and a restart under an open tab.
- Titles with markup, emoji and right-to-left text, and 11 screens at a phone's width. Two blemishes: a one-word title of 57 letters makes the album scroll sideways on a phone, and a letter with 58 accents is drawn over the lines above it.
- Mail, through a relay that refused, deferred or stalled on some addresses, with a kill while it was busy, and 80 invitations in a row. A bad address held up no other.
- Accounts: replaced and disabled invitations, a secretary inviting an admin's address again, deleting someone who had accepted, and restarting with ADMIN_EMAIL set to a member, or to a demoted or disabled admin. Nobody gained a role that they shouldn't have.
- Data from the first release (26e876b), opened by a release build, and then merged, announced and restarted. Nothing was lost.
- Not tried: the Dockerfile and out/backup, since `stet deploy docker` needs a tool that wasn't installed.

## 2027-01-09, at 1e75cbc
Two small bugs. None was found in who gets in, the years they get, merging or who may do what.

### Bugs
**1. Titles that differ only in their spacing or the style of a quote or a dash are accepted as two subjects.**
- Input: Ann proposes the title on the left. While it's under consideration, Bo proposes the one on the right.

  | Ann's | Bo's |
  |-|-|
  | J.R.R. Tolkien | J. R. R. Tolkien |
  | Armistice 1918-2028 | Armistice 1918 – 2028 |
  | ‘Hamlet’ | “Hamlet” |
  | Children's Books | Children´s Books (U+00B4, as often typed on a German keyboard) |

- Right answer: Bo is told that it has already been proposed. NOTES.md says "Case, spacing, invisible characters and the style of a quote or a dash don't make titles different."
- What it did: the form saved each as a new subject, which competes with Ann's for votes. The server also accepted Honey bees beside Honeybees, «Hamlet» beside “Hamlet”, a backtick or a prime for the apostrophe, a minus sign for the hyphen, and a blank U+2800 on the end of a title.

**2. An announcement's confirmation can leave out a year that it rules out for good.** It takes two of the staff acting at the same time, so it should be rare.
- Input: it's 2027, 2028 is the first open year, and Chess is planned for it. Sue opens the screen for announcing 2028. An admin opens 2027. Sue's screen says that 2027 has to be announced or removed first, but still offers "Announce 2028", and she presses it. The admin removes 2027, and Sue presses "Announce it".
- Right answer: her confirmation names 2027, or she's stopped and asked again. NOTES.md says that the screen and its confirmation both name the years that can never be planned afterwards.
- What it did: the confirmation said only "“Chess” will be final. This can't be undone." The warning came back on the screen behind it. 2028 was announced, and opening 2027 was then refused as too late.

### For the owner to decide
README.md or NOTES.md allows each of these, and each was seen. The first three start from the ticket's four subjects.
- **A merge can take a planned subject out of the plan, with no warning.** Announce 2028, and merge Honeybees (planned for 2029) into Bees (ticked for 2028 alone). Bees then has 4 votes and no open year, until someone ticks one. The confirmation says that Bees keeps its own years, but not that none is open.
- **The kept subject's proposer controls the merged votes.** After Honeybees is merged into Bees, Ann alone can withdraw Bees, or change its ticks, anniversary and story. Bo and Cy never voted for her version. Only the secretary can reinstate it, and Honeybees can't come back.
- **A merge can show how one member voted.** Trams has one vote. Merging it into Honeybees leaves that at 2, and merging it into Chess raises that to 4. Anyone who knows that Cy is for Trams learns for certain whether she voted for the kept subject. This is NOTES.md's open question.
- **A placeholder wins ties.** Ann proposes "TBD", and Bo then proposes Chess. Ten days later she renames hers to Owls. With one vote each, Owls gets in and Chess is left out.
- **Removing an overdue year is final, and its confirmation doesn't say so.** In 2028, remove a 2027 that's still open. Opening it again is refused, since it's over.
- **A disabled account's votes can't be removed.** If the wrong person is invited and votes, disabling them leaves those votes counting.
- **A very large committee can't announce.** With 8,000 subjects, each ticked for 31 years, and every theme limited to 2, the announcement was stopped at 10 seconds. With 4,000 it took 4. One member could add 8,000 in 80 days.

### What else was tried
- The replay of 2,000,000 random committees, of up to 8 years and 29 subjects, with limits. It always ended at the plan, with true reasons and the right limits.
- On the built server: a stranger, a member calling the secretary's exports, extreme numbers, and six members voting while two of the staff merged, followed by a kill. No accepted vote was lost. With its journal cut in half, the server refused to start and said why.
- Eight patterns of ticks and limits, with 1,000 subjects over 31 years. The slowest call took under a second.
- On the page: a rename, merge, withdrawal or announcement under an open dialog or form, Back during a confirmation, lost and late requests, repeated presses, reloads, bad addresses, inviting an address that's taken, and long titles on a desktop and a phone.
