#!/usr/bin/env python3
# Announces every year for the 1,000 subjects of support/committee.py, with every theme limited.
import random
from support.committee import THEMES, YEARS, check, fill_and_announce_all, report

draw = random.Random(3)

# With one theme and a limit of 1, the most subjects lose every year, and their rivals are named.
one_each, two_each = dict.fromkeys(THEMES, 1), dict.fromkeys(THEMES, 2)
check(lambda: fill_and_announce_all(lambda i: list(YEARS), lambda i: "transport", one_each))

# Chains of moves that cross from one theme to another make the slowest replay.
check(
    lambda: fill_and_announce_all(
        lambda i: list(YEARS if i < 240 else YEARS[:10]), lambda i: draw.choice(THEMES), two_each
    )
)

# Eight themes are at their limits in every year, and the full years are only reached by the ninth.
check(
    lambda: fill_and_announce_all(
        lambda i: list(YEARS if i < 360 else draw.sample(YEARS, 15)),
        lambda i: THEMES[i % 9] if i < 270 else "history",
        one_each | {"history": 12},
    )
)

report()
