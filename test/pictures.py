#!/usr/bin/env python3
"""Has the built program draw each match of matches.py, and checks every chart against model.py."""
import random
import re

import chase_checks
import model
import over_checks
import partnership_checks
import scoreboard_checks
import scorecard_checks
import screen_checks
from matches import all_matches, with_bowlers


def check_match(name, match):
    bowled = with_bowlers(match, random.Random(name))
    limits = [1, random.Random(name).randint(2, 10)]  # These are for --best-stands.
    scoreboard_checks.check(match)
    chase_checks.check(match)
    over_checks.check(match)
    partnership_checks.check(match, limits)
    scorecard_checks.check(match)
    scorecard_checks.check(bowled)
    screen_checks.check(match, bowled, limits)


def check_every_headline_is_reached(matches):
    results = ["set a target", "won by .* run", "won by .* wicket", "tied"]
    for kind in ["batting first", "need", *results]:
        assert any(re.search(kind, model.headline(match)) for match in matches), kind
    for kind in results:
        assert any(match.all_out and re.search(kind, model.headline(match)) for match in matches), kind


matches = all_matches()
check_every_headline_is_reached(matches.values())
for name, match in matches.items():
    try:
        check_match(name, match)
    except Exception as failure:
        raise AssertionError(f"in the match with {name}") from failure
