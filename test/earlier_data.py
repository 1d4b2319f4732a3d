#!/usr/bin/env python3
# Opens data folders that earlier releases saved.
import pathlib, tarfile, tempfile
from support.server import LOGIN, call, running


def standings():
    return [(card["title"], card["theme"], card["standing"]) for card in call("cards/all")]


# The last release before limits saved this one. It has to have no limits, and the plan and the album
# that that release showed. Canals was proposed there with no theme.
def check_before_limits():
    call("account/sign_in", **LOGIN)
    assert [(it["year"], it["issues"], it["limits"]) for it in call("years/list")] == [(2029, 1, []), (2030, 1, [])]
    assert standings() == [
        ("Chess", "sport", {"planned": 2030}),
        ("Bees", "nature", {"planned": 2029}),
        ("Canals", "history", {"left_out": [5, 1]}),
        ("Trams", "transport", {"left_out": [5]}),
        ("Owls", "nature", {"announced": 2028}),
        ("Ferns", "nature", {"announced": 2028}),
        ("Oaks", "nature", "no_open_year"),
    ]

    album = call("album/all")
    [year], titles = album["years"], album["titles"]
    [loser] = year["passed_over"]
    assert (year["year"], year["by"], year["limits"]) == (2028, "Admin", [])
    assert (titles[loser["title"]], loser["votes"], loser.get("limit")) == ("Oaks", 0, None)
    assert [titles[rival] for rival in loser["rivals"]["named"]] == ["Owls", "Ferns"]

    # Its open years can be limited like any others.
    change = {"was": call("years/limit_fields", year=2029), "now": [{"theme": "nature", "most": 1}]}
    call("years/set_limits", year=2029, change=change)
    assert call("years/list")[0]["limits"] == [["nature", 1]]

    # Its subjects can be merged like any others, with the votes that it saved.
    chess, _, _, trams, *_ = call("cards/all")
    assert (chess["votes"], trams["votes"]) == (1, 0)
    duplicate, kept = ({"number": card["number"], "title": card["title"]} for card in (chess, trams))
    call("merges/merge", seen={"duplicate": duplicate, "kept": kept})
    cards = {card["title"]: card for card in call("cards/all")}
    assert (cards["Trams"]["votes"], cards["Trams"]["has_my_vote"]) == (1, True)
    assert (cards["Chess"]["votes"], cards["Chess"]["standing"]) == (0, {"merged": kept["number"]})


def revise(number, status=200, **changes):
    was = call("dossier/of", number=number)["details"]
    return call("subjects/revise", status, number=number, change={"was": was, "now": was | changes})


# This one has titles that now clash, one that now counts as blank, and the anniversary of 2500.
def check_before_stricter_details():
    call("account/sign_in", **LOGIN)
    assert standings() == [
        ("Moon Base", "nature", {"planned": 2028}),
        ("Honeybees", "nature", {"left_out": [3]}),
        ("Honey bees", "nature", {"planned": 2029}),
        ("\u2800", "nature", {"left_out": [2]}),
        ("J.R.R. Tolkien", "nature", {"left_out": [2]}),
        ("J. R. R. Tolkien", "nature", "withdrawn"),
    ]

    # Moon Base's anniversary only has to be put right if it or the ticks change.
    before = standings()
    assert revise(3, story="It's far off.", years=[2028, 2028])["anniversary_of"] == 2500
    for change in [{"anniversary_of": 2499}, {"years": [2028, 2029]}]:
        assert "anniversary of an earlier year" in str(revise(3, 400, **change))
    for name in ["subjects/withdraw", "subjects/reinstate"]:
        call(name, seen={"number": 3, "title": "Moon Base"})
    assert standings() == before

    kept, duplicate = {"number": 1, "title": "Honeybees"}, {"number": 2, "title": "Honey bees"}
    for heading in [kept, duplicate, {"number": 4, "title": "\u2800"}]:
        call("votes/set", **heading, is_for=True)
        saved = revise(heading["number"], story="They're busy.")
        assert (saved["title"], saved["story"]) == (heading["title"], "They're busy.")

    # A clash that's saved is no excuse for a new one.
    assert "“Honeybees” has already been proposed." in str(revise(2, 400, title="Honey Bees"))
    refusal = call("subjects/reinstate", 400, seen={"number": 6, "title": "J. R. R. Tolkien"})
    assert "“J.R.R. Tolkien” has already been proposed." in str(refusal)

    call("merges/merge", seen={"duplicate": duplicate, "kept": kept})
    assert ("Honey bees", "nature", {"merged": 1}) in standings()


for name, check in [("before_limits", check_before_limits), ("before_stricter_details", check_before_stricter_details)]:
    with tempfile.TemporaryDirectory() as temporary:
        with tarfile.open(pathlib.Path(__file__).parent / f"support/{name}.tar.gz") as archive:
            archive.extractall(temporary)
        with running(f"{temporary}/data"):
            check()
