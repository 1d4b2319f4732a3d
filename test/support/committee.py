# Fills the built server with far more than a committee would have: every year that can be opened,
# 12 issues in each and 1,000 subjects. No timed call may be slow or have a huge reply.
import collections, datetime, json, tempfile, time
from support.server import LOGIN, call, running

FIRST_YEAR = datetime.datetime.now(datetime.timezone.utc).year + 1
YEARS, ISSUES, SUBJECTS = range(FIRST_YEAR, FIRST_YEAR + 30), 12, 1000
THEMES = "history people nature places science arts sport transport festivals".split()
# The slowest call takes about 0.7 s on an idle machine, so this leaves room for a slow or busy one.
MOST_SECONDS = 2
MOST_BYTES = 10_000_000
worst = {}


def timed(name, **args):
    began = time.monotonic()
    result = call(name, **args)
    seconds, size = time.monotonic() - began, len(json.dumps(result, ensure_ascii=False).encode())
    worst[name] = tuple(map(max, worst.get(name, (0, 0)), (seconds, size)))
    assert size < MOST_BYTES, f"{name} sent {size:,} bytes"
    assert seconds < MOST_SECONDS, f"{name} took {seconds:.1f} s"
    return result


def numbers_with(standing, cards):
    return {card["number"] for card in cards if standing in card["standing"]}


def planned_years(cards):
    return {card["number"]: card["standing"]["planned"] for card in cards if "planned" in card["standing"]}


# An earlier year is within reach if less-supported subjects can pass some room along to it. Where a
# theme is at its limit, only another subject of that theme can make way.
def check_years_are_earliest(cards, limits):
    years = planned_years(cards)
    planned = [card for card in cards if card["number"] in years]
    in_year = collections.Counter(years.values())
    of_theme = collections.Counter((years[card["number"]], card["theme"]) for card in planned)
    assert all(count <= limits.get(theme, ISSUES) for (_, theme), count in of_theme.items())

    def gates(card, ticks):
        theme = card["theme"]
        return {(year, theme if of_theme[year, theme] == limits.get(theme) else None) for year in ticks}

    for i, card in enumerate(planned):
        own = years[card["number"]]
        reached = list(gates(card, [year for year in card["open_years"] if year < own]))
        for year, theme in reached:
            assert year != own or theme not in (None, card["theme"]), card
            assert theme or in_year[year] == ISSUES, card
            for other in planned[i + 1 :]:
                if years[other["number"]] == year and theme in (None, other["theme"]):
                    reached += gates(other, other["open_years"]) - set(reached)


def announce(year):
    seen, ruled_out = timed("announcements/preview", year=year), timed("years/ruled_out_by", year=year)
    timed("announcements/announce", seen=seen, ruled_out=ruled_out)


def read_every_screen(limits):
    cards, steps = timed("cards/all"), timed("replay/steps")
    check_years_are_earliest(cards, limits)
    assert {move["number"]: move["to"] for step in steps for move in step["moves"]} == planned_years(cards)
    for name in ["years/list", "album/all"]:
        timed(name)
    timed("years/ruled_out_by", year=YEARS[-1])
    for number in [1, SUBJECTS]:
        timed("dossier/of", number=number)


def fill_and_announce_all(ticks_of, theme_of=lambda i: "history", limits={}):
    call("account/sign_in", **LOGIN)
    for year in YEARS:
        call("years/open", year=year, issues=ISSUES)
        fields = [{"theme": theme, "most": limits.get(theme)} for theme in THEMES]
        change = {"was": timed("years/limit_fields", year=year), "now": fields}
        timed("years/set_limits", year=year, change=change)
    for i in range(SUBJECTS):
        details = {"title": f"{i} ".ljust(60, "🐝"), "theme": theme_of(i), "story": "🐝" * 2000, "years": ticks_of(i)}
        call("subjects/propose", details=details)

    read_every_screen(limits)
    planned = planned_years(call("cards/all"))
    room = min(ISSUES, sum(limits.get(theme, ISSUES) for theme in set(map(theme_of, range(SUBJECTS)))))
    for year in YEARS:
        announce(year)
    read_every_screen(limits)
    assert len(timed("album/all")["years"]) == len(YEARS)
    cards = timed("cards/all")
    assert len(numbers_with("announced", cards)) == len(planned) == len(YEARS) * room
    assert all(c["standing"] == {"announced": planned[c["number"]]} for c in cards if c["number"] in planned)
    return cards


# `fill` is given a new server, and returns its cards. They have to outlast a kill.
def check(fill):
    with tempfile.TemporaryDirectory() as temporary:
        with running(f"{temporary}/data"):
            before_kill = fill()
        with running(f"{temporary}/data"):
            assert call("cards/all") == before_kill


def report():
    for name, (seconds, size) in worst.items():
        print(f"{name}: at most {seconds:.3f} s and {size:,} bytes")
