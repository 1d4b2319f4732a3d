#!/usr/bin/env python3
# Runs the built server with the 1,000 subjects of support/committee.py. It compares the plan with an
# ordinary bipartite matching, and announces three years. It checks that each subject has the earliest
# year that it can, and that the replay ends there. It then announces every year, with the ticks that
# cost the most and the longest stories. Last, it merges all 1,000 subjects into one.
import random
from support.committee import (
    FIRST_YEAR, ISSUES, SUBJECTS, YEARS,
    announce, check, fill_and_announce_all, numbers_with, read_every_screen, report, timed,
)
from support.server import LOGIN, call


def admitted_by_matching(ticks, in_order):
    holders = {}

    def seat(number, tried):
        for issue in ((year, n) for year in ticks[number] for n in range(ISSUES)):
            if issue not in tried:
                tried.add(issue)
                if issue not in holders or seat(holders[issue], tried):
                    holders[issue] = number
                    return True
        return False

    return {number for number in in_order if seat(number, set())}


def fill_and_announce():
    call("account/sign_in", **LOGIN)
    for year in YEARS:
        call("years/open", year=year, issues=ISSUES)
    draw, ticks, voted = random.Random(1), {}, set()
    for i in range(SUBJECTS):
        title, years = f"Subject {i} ".ljust(60, "x"), draw.sample(YEARS, draw.choice([1, 1, 2, 8]))
        number = call("subjects/propose", details={"title": title, "theme": "history", "years": years})
        ticks[number] = years
        if draw.random() < 0.2:
            call("votes/set", number=number, title=title, is_for=True)
            voted.add(number)

    admitted = admitted_by_matching(ticks, sorted(ticks, key=lambda n: (n not in voted, n)))
    assert numbers_with("planned", timed("cards/all")) == admitted
    timed("dossier/of", number=max(set(ticks) - admitted))
    read_every_screen({})
    for year in YEARS[:3]:
        announce(year)
    timed("album/all")
    cards = timed("cards/all")
    assert len(numbers_with("announced", cards)) == 3 * ISSUES
    assert numbers_with("announced", cards) | numbers_with("planned", cards) == admitted
    return cards


# Each is merged into the next, which carries the first one's vote the whole way.
def fill_and_merge_all():
    call("account/sign_in", **LOGIN)
    for year in YEARS:
        call("years/open", year=year, issues=ISSUES)
    headings = []
    for i in range(SUBJECTS):
        details = {"title": f"{i} ".ljust(60, "🐝"), "theme": "nature", "story": "🐝" * 2000, "years": list(YEARS)}
        headings.append({"number": call("subjects/propose", details=details), "title": details["title"]})

    call("votes/set", **headings[0], is_for=True)
    for duplicate, kept in zip(headings, headings[1:]):
        timed("merges/merge", seen={"duplicate": duplicate, "kept": kept})
    read_every_screen({})
    cards = timed("cards/all")
    assert [(card["votes"], card["standing"]) for card in cards] == [(1, {"planned": FIRST_YEAR})] + [
        (0, {"merged": kept["number"]}) for kept in headings[1:]
    ]
    return cards


check(fill_and_announce)

# A loser's rivals are the subjects in all the years that it can reach. So these give each loser the
# most rivals, give losers the most different sets of rivals, and have each lose just once.
draw = random.Random(2)
check(lambda: fill_and_announce_all(lambda i: list(YEARS)))
check(lambda: fill_and_announce_all(lambda i: [YEARS[i % 30]] if i < 360 else draw.sample(YEARS, 15)))
check(lambda: fill_and_announce_all(lambda i: [YEARS[i % 30]]))

# Here each of 180 newcomers pushes the flexible subjects along, which makes the longest replay.
check(lambda: fill_and_announce_all(lambda i: list(YEARS if i < 180 else YEARS[:15])))

check(fill_and_merge_all)
report()
