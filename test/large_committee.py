#!/usr/bin/env python3
# Runs the built server with far more than a committee would have: every year that can be opened,
# 12 issues in each and 1,000 subjects. It compares the plan with an ordinary bipartite matching,
# announces three years, and checks that they outlast a kill and that no timed call is slow or has a
# huge reply. It checks that each subject has the earliest year that it can, and that the replay ends
# there. It then announces every year, with the ticks that cost the most and the longest stories.
# Last, it merges all 1,000 subjects into one.
import collections, datetime, json, random, tempfile, time
from support.server import LOGIN, call, start

FIRST_YEAR = datetime.datetime.now(datetime.timezone.utc).year + 1
YEARS, ISSUES, SUBJECTS = range(FIRST_YEAR, FIRST_YEAR + 30), 12, 1000
THEMES = "history people nature places science arts sport transport festivals".split()
# The slowest call takes about 0.7 s on an idle machine, so this leaves room for a slow or busy one.
MOST_SECONDS = 2
MOST_BYTES = 10_000_000
worst = {}


def timed(name, **args):
    began = time.monotonic()
    result = call(name, **args)
    seconds, size = time.monotonic() - began, len(json.dumps(result, ensure_ascii=False).encode())
    worst[name] = tuple(map(max, worst.get(name, (0, 0)), (seconds, size)))
    assert size < MOST_BYTES, f"{name} sent {size:,} bytes"
    assert seconds < MOST_SECONDS, f"{name} took {seconds:.1f} s"
    return result


def admitted_by_matching(ticks, in_order):
    holders = {}

    def seat(number, tried):
        for issue in ((year, n) for year in ticks[number] for n in range(ISSUES)):
            if issue not in tried:
                tried.add(issue)
                if issue not in holders or seat(holders[issue], tried):
                    holders[issue] = number
                    return True
        return False

    return {number for number in in_order if seat(number, set())}


def numbers_with(standing, cards):
    return {card["number"] for card in cards if standing in card["standing"]}


def planned_years(cards):
    return {card["number"]: card["standing"]["planned"] for card in cards if "planned" in card["standing"]}


# An earlier year is within reach if less-supported subjects can pass some room along to it. Where a
# theme is at its limit, only another subject of that theme can make way.
def check_years_are_earliest(cards, limits):
    years = planned_years(cards)
    planned = [card for card in cards if card["number"] in years]
    in_year = collections.Counter(years.values())
    of_theme = collections.Counter((years[card["number"]], card["theme"]) for card in planned)
    assert all(count <= limits.get(theme, ISSUES) for (_, theme), count in of_theme.items())

    def gates(card, ticks):
        theme = card["theme"]
        return {(year, theme if of_theme[year, theme] == limits.get(theme) else None) for year in ticks}

    for i, card in enumerate(planned):
        own = years[card["number"]]
        reached = list(gates(card, [year for year in card["open_years"] if year < own]))
        for year, theme in reached:
            assert year != own or theme not in (None, card["theme"]), card
            assert theme or in_year[year] == ISSUES, card
            for other in planned[i + 1 :]:
                if years[other["number"]] == year and theme in (None, other["theme"]):
                    reached += gates(other, other["open_years"]) - set(reached)


def announce(year):
    seen, given_up = timed("announcements/preview", year=year), timed("years/ruled_out_by", year=year)
    timed("announcements/announce", seen=seen, given_up=given_up)


def fill_and_announce():
    call("account/sign_in", **LOGIN)
    for year in YEARS:
        call("years/open", year=year, issues=ISSUES)
    draw, ticks, voted = random.Random(1), {}, set()
    for i in range(SUBJECTS):
        title, years = f"Subject {i} ".ljust(60, "x"), draw.sample(YEARS, draw.choice([1, 1, 2, 8]))
        number = call("subjects/propose", details={"title": title, "theme": "history", "years": years})
        ticks[number] = years
        if draw.random() < 0.2:
            call("votes/set", number=number, title=title, is_for=True)
            voted.add(number)

    admitted = admitted_by_matching(ticks, sorted(ticks, key=lambda n: (n not in voted, n)))
    assert numbers_with("planned", timed("cards/all")) == admitted
    timed("dossier/of", number=max(set(ticks) - admitted))
    read_every_screen({})
    for year in YEARS[:3]:
        announce(year)
    timed("announcements/all")
    cards = timed("cards/all")
    assert len(numbers_with("announced", cards)) == 3 * ISSUES
    assert numbers_with("announced", cards) | numbers_with("planned", cards) == admitted
    return cards


def fill_and_announce_all(ticks_of, theme_of=lambda i: "history", limits={}):
    call("account/sign_in", **LOGIN)
    for year in YEARS:
        call("years/open", year=year, issues=ISSUES)
        fields = [{"theme": theme, "most": limits.get(theme)} for theme in THEMES]
        change = {"was": timed("years/limit_fields", year=year), "now": fields}
        timed("years/set_limits", year=year, change=change)
    for i in range(SUBJECTS):
        details = {"title": f"{i} ".ljust(60, "🐝"), "theme": theme_of(i), "story": "🐝" * 2000, "years": ticks_of(i)}
        call("subjects/propose", details=details)

    read_every_screen(limits)
    planned = planned_years(call("cards/all"))
    room = min(ISSUES, sum(limits.get(theme, ISSUES) for theme in set(map(theme_of, range(SUBJECTS)))))
    for year in YEARS:
        announce(year)
    read_every_screen(limits)
    assert len(timed("announcements/all")["years"]) == len(YEARS)
    cards = timed("cards/all")
    assert len(numbers_with("announced", cards)) == len(planned) == len(YEARS) * room
    assert all(c["standing"] == {"announced": planned[c["number"]]} for c in cards if c["number"] in planned)
    return cards


# Each is merged into the next, which carries the first one's vote the whole way.
def fill_and_merge_all():
    call("account/sign_in", **LOGIN)
    for year in YEARS:
        call("years/open", year=year, issues=ISSUES)
    headings = []
    for i in range(SUBJECTS):
        details = {"title": f"{i} ".ljust(60, "🐝"), "theme": "nature", "story": "🐝" * 2000, "years": list(YEARS)}
        headings.append({"number": call("subjects/propose", details=details), "title": details["title"]})

    call("votes/set", **headings[0], is_for=True)
    for duplicate, kept in zip(headings, headings[1:]):
        timed("merges/merge", seen={"duplicate": duplicate, "kept": kept})
    read_every_screen({})
    cards = timed("cards/all")
    assert [(card["votes"], card["standing"]) for card in cards] == [(1, {"planned": FIRST_YEAR})] + [
        (0, {"merged": kept["number"]}) for kept in headings[1:]
    ]
    return cards


def read_every_screen(limits):
    cards, steps = timed("cards/all"), timed("replay/steps")
    check_years_are_earliest(cards, limits)
    assert {move["number"]: move["to"] for step in steps for move in step["moves"]} == planned_years(cards)
    for name in ["years/list", "announcements/all"]:
        timed(name)
    timed("years/ruled_out_by", year=YEARS[-1])
    for number in [1, SUBJECTS]:
        timed("dossier/of", number=number)


def check(fill):
    with tempfile.TemporaryDirectory() as temporary:
        server = start(f"{temporary}/data")
        try:
            before_kill = fill()
            server.kill()
            server.wait()
            server = start(f"{temporary}/data")
            assert call("cards/all") == before_kill
        finally:
            server.kill()
            server.wait()


def report():
    for name, (seconds, size) in worst.items():
        print(f"{name}: at most {seconds:.3f} s and {size:,} bytes")


if __name__ == "__main__":
    check(fill_and_announce)

    # A loser's rivals are the subjects in all the years that it can reach. So these give each loser the
    # most rivals, give losers the most different sets of rivals, and have each lose just once.
    draw = random.Random(2)
    check(lambda: fill_and_announce_all(lambda i: list(YEARS)))
    check(lambda: fill_and_announce_all(lambda i: [YEARS[i % 30]] if i < 360 else draw.sample(YEARS, 15)))
    check(lambda: fill_and_announce_all(lambda i: [YEARS[i % 30]]))

    # Here each of 180 newcomers pushes the flexible subjects along, which makes the longest replay.
    check(lambda: fill_and_announce_all(lambda i: list(YEARS if i < 180 else YEARS[:15])))

    check(fill_and_merge_all)
    report()
