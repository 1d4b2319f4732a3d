# Stamps for the Coming Years

A web app in which a stamp committee plans several years at once. Members propose subjects, tick the years in which each would make sense, and vote. The app admits subjects in order of support, and moves flexible ones aside so that those tied to an anniversary still fit. Each loser's screen says who crowded it out and what would get it in, and a replay shows every move. The secretary announces the years one at a time, and they go into the album for good.

NOTES.md has the rules, who may do what, and the questions that the brief left open.

## Starting it
It needs Stet, and Node 22.15 or later.

    ADMIN_EMAIL=you@example.com ADMIN_PASSWORD=a-long-password stet run --watch

Sign in at http://127.0.0.1:8081, open some years under Years, and invite the secretary and the members under People. `stet run` prints their invitations in place of mailing them. It also starts with no settings, but then nobody can sign in. Admins give out roles, and can demote or disable each other.

    stet prove --thorough            # proves the claims
    stet test --thorough --scripts   # runs every test, and those in test/ against the built server
    stet accept                      # records the saved types, after they change

## What's proved
Of the planner, for any years, subjects and votes, whenever it returns a plan:
- It ranks every subject that it's given by votes, with ties going to the earlier proposal.
- Each subject that gets in has one of its ticked years, and no year has more subjects than issues.
- For each subject that's left out, it names better-supported ones that got in, and no arrangement at all has room for them and for it.

Of the code that gathers its input: it finds just the open years, every subject that's under consideration with each of its open ticks, and no subject that's announced or withdrawn.

Of every change to the saved data, including by code that's added later:
- An announced year never changes, and nor do its subjects or their votes. It never gains a subject afterwards.
- Only the secretary or an admin changes a year. Only they or its proposer change a subject.
- A subject is never deleted, and keeps its proposer and its number, which settles ties.
- Nobody casts or takes back someone else's vote.

These proofs trust Stet's store and its sign-in. Nothing about the page is proved.

## What's checked on every save
What's announced is what the plan had for that year, and years are announced one at a time, in order. Nobody writes a remark in another's name, and only its author, the secretary or an admin deletes it. A change that breaks one of these saves nothing. One vote each follows from how votes are stored.

## What's only tested
- That the planner always finishes, fills earlier years first, and blames no subject that isn't really in the way. It's compared with a model that tries every arrangement.
- Counting the votes, passing each subject to the planner just once, and showing its answer. Random histories are played against the server, and page tests read back the screens.
- That the advice to a loser is right, and that the secretary announces only what they saw.
- That no reply says who cast a vote. Whoever runs the server can still read that from its data.
- Who may rename or reinstate a subject, and what happens with stale screens, races, lost replies and restarts.
- Size. With 1,000 subjects over 30 years, test/large_committee.py fails if a call that it times takes 2 seconds. The slowest is a loser's screen, which took from 0.17 to 0.27 seconds when measured, depending on what else the machine was doing.

## Reading the code
Start with src/planner.stet, whose counting argument is in src/proofs/. src/rows.stet and src/state.stet have the saved data and its rules, and src/access.stet says who may do what. The other files in src/ export what the screens in site/src/ call. src/example.tests has the small committee that most scenes start from.

The page uses Stet's look, data table, dialogs, toasts, avatars and icons. It leaves three parts that might have fitted:
- The combobox's MultiSelect. Years are plain checkboxes, since there are few, and each shows which anniversary it would be.
- extra/sortable. The order comes from the votes, so there's nothing to drag.
- extra/data_table, for the years, the people and a loser's rivals. Those are short lists in one fixed order.

## Putting it online
Stet's pages are experimental.

For a hosting service, run `stet release --verify --target x86_64-linux-gnu` and then `stet deploy docker`, which adds a Dockerfile and out/backup. Ship everything in out/, and give it these settings. `stet doc DEPLOY BACKUPS` has the rest.
- HOST=0.0.0.0 serves other machines, and PORT is 8080 by default. HOSTS lists the names that people call it by, separated by commas, such as notes.example.com or a router's nas.lan or nas.fritz.box. The server refuses any other, apart from an address or a local name such as localhost.
- STET_BEHIND_PROXY=https says that a proxy in front of it handles TLS. With no proxy, as on a local network, set it to `none`. Passwords and cookies then travel unencrypted.
- DATA is the folder that it saves in, which has to be on a disk that lasts. After the first start, set DATA_THERE=1, so that it won't start empty if that disk is missing. Back it up with `out/backup --from FOLDER --to NEW_FOLDER`, and never with cp.
- ADMIN_EMAIL and ADMIN_PASSWORD add an admin. Use an address that's yours, since its mail can reset the password. If no admin can sign in, a new address adds another.
- SMTP is the mail relay's HOST:PORT, and SMTP_LOGIN is user:password@HOST if it needs a login. MAIL_FROM is the sender's address, and SITE_URL is where a mail's links lead.
