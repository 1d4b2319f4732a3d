# Stamps for the Coming Years

This is a web app for the committee that advises a postal service on its commemorative stamps. The committee plans several years at once, and each year has room for only a few stamps, which are called its *issues*.

Members propose subjects, tick the years in which each would make sense, and vote for their favorites. The app admits the subjects in order of support. It moves a flexible subject to another of its years when that makes room for one that's tied to an anniversary. Of those that get in, the better supported have the earlier years. Every member can see who crowded out a loser, what would get it in, and a replay of every move.

The secretary opens the years and announces them one at a time, and an announced year goes into the album for good. The secretary can also keep a year varied by limiting its subjects of each theme, and merge a subject that was proposed twice, so that its votes aren't split. NOTES.md has the rules, and says who may do what.

## Starting it
You need Stet, and Node 22.15 or later. Run this in the project's folder, and leave it running:

    DATA=tmp/example ADMIN_EMAIL=you@example.com ADMIN_PASSWORD=a-long-password stet run --watch

That adds you as an admin, who can do all that the secretary can. An announcement can't be undone, so `DATA` keeps this trial in a folder of its own. To start afresh, stop the app and delete tmp/example.

## Making a plan
This example is written for 2027. If it's now later, use next year for 2028 and the year after for 2029.

1. **Sign in.** Open http://127.0.0.1:8081, and sign in as `you@example.com` with the password `a-long-password`. The plan says "No years are open for planning."
2. **Open two years.** Click Years, where the form suggests 2028. Change Issues to 1, and click Open year. The form then suggests 2029. Change Issues to 1 again, and click Open year.
3. **Propose a flexible subject.** Click Plan, and then Propose a subject. Enter the title Bees, choose the theme Nature, tick both 2028 and 2029, and click Propose. Its screen says "It has a place in 2028". Click the heart to vote for it.
4. **Propose an anniversary.** In the same way, propose Night Mail, with the theme Transport, as the anniversary of 1928, and tick only 2028. It has no votes, yet it too is told "It has a place in 2028". Click Plan, and you'll see that Bees has moved aside to 2029.
5. **Propose one too many.** Propose Chess, with the theme Sport, and tick only 2028. Its screen says "Crowded out by 1 subject", and names Night Mail, which wins their tie because it was proposed first. It adds that "1 more vote would put it ahead of Night Mail." Don't vote for it.
6. **See how the plan was made.** Click Plan, where Chess is under "Left out for now". Click How it was made, and then Next. The replay says "Bees moves from 2028 to 2029 to make room for Night Mail."
7. **Announce 2028.** Click Plan, and then Announce… beside 2028. The screen warns that Chess will miss out, and that 2027 can never be planned afterwards. Click Announce 2028, and then Announce it.

The album opens, with a postmark on Night Mail's stamp. It records that "Chess, with 0 votes, was crowded out by “Night Mail”." No vote can change 2028 now, and the plan still has Bees for 2029.

For a real committee, invite the secretary and the members under People, since nobody can join without an invitation. `stet run` prints each invitation in place of mailing it. Admins give out roles, and can demote or disable each other. The last section says how to put the app online.

## How sure you can be
- **It's proved** that the server's plan leaves a subject out only if better-supported ones leave no room for it, and that no change alters an announced year. It's also proved that what a member reads about the subjects gives only the totals of the others' votes.
- **The server checks** the rules about its saved data on every save, and saves nothing if one is broken.
- **Only tests cover** the page, the explanations of moves and losses, which titles count as the same, accounts and speed. They're also all that shows that a valid request is accepted.

The rest of this section gives the details. These commands run the proofs and the tests:

    stet prove --thorough            # proves the claims
    stet test --thorough --scripts   # runs every test, and those in test/ against the built server

### What's proved
A year is *open* until it's announced. A subject is *under consideration* until it's announced, withdrawn or merged. A loser's *rivals* are the subjects that crowded it out.

**These hold of the plan,** as the server sends it to a member. Any rearranging has to keep within every year's issues and limits.
- It lists each subject once, with its saved votes. Those that compete for a year come in order of support: most votes first, with ties going to the earlier proposal.
- Each planned subject has an open year that's ticked for it, and no year has more subjects than issues, or more of a theme than its limit.
- No planned subject could have an earlier one of its open ticked years by rearranging only less-supported subjects, with all of them staying in the plan.
- A subject is left out only if no rearranging makes room for it beside its rivals, which are all better supported and all got in. That each rival is really in its way is only tested.
- A subject is shown as announced for a year, or as merged into another, just when that's what is saved. So a merged duplicate is never planned.
- Working out the plan always finishes, and can't crash in this app's own code unless memory runs out.

**These hold of every change to the saved data,** even by code that's added later.
- Years are announced one at a time, earliest first. A year gets just the subjects that the plan had for it, and the announcement doesn't alter its issues or limits, or their details or votes.
- An announcement records who made it and when, and each subject that was ticked for that year and left out, with its votes, its rivals and any limit that its theme had reached there.
- An announced year and its limits never change, and nor do its subjects or their votes. It never gains a subject afterwards.
- A subject is never deleted, and keeps its proposer and its number, which settles ties. A new one's number comes after all the others.
- No proposal, renaming or reinstating gives a subject the title of another that's under consideration. Which titles count as the same is only tested.
- When a subject is proposed, or its anniversary or its ticks are changed, any anniversary that it has is of a year before all its ticks. One that an earlier release saved may still have a later one.
- Only the secretary or an admin changes a year or its limits, reinstates a subject, or changes the title or theme of one that another member has voted for. Only they or its proposer change a subject, and only an open year can be ticked.
- Only the secretary or an admin merges a subject, and only into another, with both under consideration. Neither's details change. The duplicate never changes again, so it's never announced, and nobody can vote for it.
- A merge loses nobody's support: whoever was for either subject is then for the kept one.
- Nobody casts or takes back someone else's vote, though a merge moves the duplicate's to the kept subject. Nobody writes a remark in another's name. Only its author, the secretary or an admin deletes a remark.

**These hold of voting, merging and announcing.** The checks in the next section could also refuse one of these, and only tests show that they never refuse a valid one.
- A member's vote is refused only if the subject isn't under consideration, or has been renamed. It counts once, and for that subject alone.
- The secretary's merge is refused just when the two subjects are the same, or either has been renamed or isn't under consideration. Afterwards the kept subject has just the voters that either had, once each, and the duplicate has none. No other subject or vote changes.
- A year is announced just as the secretary's request describes it: its issues, its limits, and its subjects with their titles, themes, anniversaries and stories. That's refused only if any of those has changed, the year isn't the earliest open one, it has no subjects, or it would rule out a year that the request doesn't name.
- The subjects that the secretary announces are within that year's limits.
- Announcing a year leaves the same subjects planned for each later year.
- The server lists just the years that an announcement would rule out, which are the earlier ones that could still be opened. An announcement rules out no year that the secretary's request doesn't name. That the request names the same years as the confirmation did is only tested.

**The ballot is secret, apart from its totals.**
- Whatever a member reads about the subjects, years or remarks tells them only the totals of the others' votes. That covers the replies and refusals of today's queries, which src/secrecy.stet lists, and not how long they take.
- The totals can still give a vote away. They change as people vote, and the total after a merge shows how many had voted for both subjects.

These proofs trust Stet's store and its sign-in. Some of those about announcements and new numbers rest on the checks below. Only the request that lists the subjects with their places is proved not to crash, and none is proved to stay within the server's limits on time and memory. A request that crashes or is stopped saves nothing. Nothing about the page is proved.

### What's checked as it runs
Each rule above about changes is also checked on every save, and a change that breaks one saves nothing. So are these, which are checked of all the saved rows when a new release starts, too. It won't start if one is false.
- Subjects are numbered from 1, with no gaps.
- No open year comes before an announced one.
- An announced subject's year is announced, and is ticked for it.
- An announced year has a subject, no more than it has issues, and no more of a theme than its limit.

The last of those isn't proved of every change, and nor are the daily limits on a member's subjects and remarks, which are checked on every save too.

The moves in the replay and on a subject's screen are worked out apart from the plan. That they end at its years is checked on every call, which fails if they don't.

### What's only tested
- The planner blames no subject that isn't really in the way. Each move has a true reason, names the right limit and leads toward the plan. Both are compared with a model that tries every arrangement, with limits and without.
- Proposing, editing, withdrawing, reinstating and changing the years and their limits are accepted when they should be, and do what was asked. Random histories of those, with votes, merges, announcements and restarts, are played against the server. After each step the subjects, rivals, years, album and replay are compared with a plain record.
- The album and a loser's screen give back what an announcement recorded, including one that an earlier release saved. test/earlier_data.py opens a data folder from before there were limits.
- Titles count as the same just as the next section says. Every space, quotation mark and dash that Unicode lists is tried, and so is every other punctuation mark and symbol. test/earlier_data.py opens a data folder with titles that now clash, and with the anniversary of 2500.
- A loser is told rightly what's in its way and what would get it in. The page shows what the server sends, and sends what the secretary saw. Tests read back the screens, and src/readme.tests follows the example above.
- Each link opens the screen that it names. src/links.tests clicks every one that it can reach in a small committee, as a member and as the secretary.
- The confirmation for removing a year warns of crowding out, of erased limits and of a year that can't be opened again.
- No write gives away who cast a vote, and members can't learn each other's email addresses. Whoever runs the server can still read both from its data.
- A duplicate's title is free, its discussion stays but doesn't ask for support, and a refused vote names the kept subject.
- Nobody joins without an invitation, and visitors see nothing. Only those who are allowed to can invite or disable people, or give out roles.
- The app copes with stale screens, races, lost replies and restarts.
- The server is fast enough for 1,000 subjects, as "How large a committee can be" describes.

## When two titles are the same
A title is refused if a subject that's under consideration already has it. One rule compares them, and doesn't change how they're shown.
- Case, spaces and invisible characters don't count. The blank U+2800 is a space. A ligature or a fullwidth letter counts as its plain letters.
- All quotation marks and apostrophes count as one mark, whether single, double or angled. So do ´, `` ` `` and the primes.
- All hyphens and dashes count as another, and so does the minus sign.

The rule looks at characters, and not at meaning. Any other difference makes two titles, such as an accent, a period, a quote or a dash that's left out or doubled, or a look-alike letter from another alphabet. So JRR Tolkien gets in beside J.R.R. Tolkien, and Honey-bees beside Honey bees, and it's for the secretary to merge them. It can also refuse a title that means something else, as Now Here beside Nowhere.

## How large a committee can be
test/large_committee.py has 1,000 subjects over 30 years, with the costliest ticks that were found, and announces every year. It also merges 1,000 into one. test/limited_committee.py announces them with every theme limited. Either fails if a call that it times takes 2 seconds or sends 10 MB. The slowest are an announcement and the replay, which took about 0.5 seconds with limits when measured.

The time grows faster than the subjects do, and the server stops a request at 10 seconds. With 8,000 subjects that were each ticked for every year, the plan took under 3 seconds and an announcement about 7. With every theme limited to 2 as well, the plan took 4, and the announcement was stopped.

Those times are the server's alone. When it was tried with 1,000 subjects that were each ticked for 30 years, a vote took 7 to 10 seconds to move its stamp on the plan's screen in Chromium.

## Reading the code
The server is in src/, and its page is in site/src/.
- Start with src/planning.stet, which states who gets in and for which year in terms of the saved rows. Then read src/planner.stet, whose counting argument is in src/proofs/.
- src/moves.stet retraces the plan, and src/prospects.stet works out what would get a loser in.
- src/rows.stet and src/state.stet have the saved data, and src/rules/ has the rules on it, with a file for each topic. After you change a saved type, run `stet accept` to record it.
- src/access.stet says who may do what. src/ballots.stet keeps the votes private, and src/secrecy.stet proves that the queries don't give them away.
- src/announcements.stet announces a year. src/lineups.stet has what the secretary agrees to, src/losers.stet builds the record of who was passed over, and src/album.stet reads that back.
- src/routes.stet lists the files that export what the screens call.

A file's tests are beside it. The helpers that they share are in src/helpers.tests, the small committees that most start from are in src/example.tests, and the slow model is in src/model.tests. The scripts in test/ share test/support/.

The page uses Stet's look, data table, combobox, dialogs, toasts, avatars and icons. It leaves three parts that might have fitted:
- The combobox's MultiSelect. Years are plain checkboxes, since there are few, and each shows which anniversary it would be.
- extra/sortable. The order comes from the votes, so there's nothing to drag.
- extra/data_table, for the years, the people and a loser's rivals. Those are short lists in one fixed order.

## Putting it online
Stet's pages are experimental.

For a hosting service, run `stet release --verify --target x86_64-linux-gnu` and then `stet deploy docker`, which adds a Dockerfile and out/backup. Ship everything in out/, and give it these settings. `stet doc DEPLOY BACKUPS` has the rest.
- HOST=0.0.0.0 serves other machines, and PORT is 8080 by default. HOSTS lists the names that people call it by, separated by commas, such as notes.example.com or a router's nas.lan or nas.fritz.box. The server refuses any other, apart from an address or a local name such as localhost.
- STET_BEHIND_PROXY=https says that a proxy in front of it handles TLS. With no proxy, as on a local network, set it to `none`. Passwords and cookies then travel unencrypted.
- DATA is the folder that it saves in, which has to be on a disk that lasts. After the first start, set DATA_THERE=1, so that it won't start empty if that disk is missing. Back it up with `out/backup --from FOLDER --to NEW_FOLDER`, and never with cp.
- Take a backup before you deploy a release that adds a file to saved/, since an earlier release may refuse the data afterwards.
- ADMIN_EMAIL and ADMIN_PASSWORD add an admin, without whom nobody can sign in to a new server. Use an address that's yours, since its mail can reset the password. If no admin can sign in, a new address adds another.
- SMTP is the mail relay's HOST:PORT, and SMTP_LOGIN is user:password@HOST if it needs a login. MAIL_FROM is the sender's address, and SITE_URL is where a mail's links lead.
