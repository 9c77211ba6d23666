#!/usr/bin/env python3
"""Plays random matches, and checks what the built program draws against a plain model of the spec."""
import math
import re

import model
from model import TEAMS, batted, counted, total
from reading import draw, groups, placed, shapes, tag, words

COLORS = ["#45b5f5", "#ffb627"]  # Each team has its color on every card.


def check_bars(picture, name, length, expected):
    """Each bar has the right number of runs, and they're all drawn to one scale."""
    bars = groups(picture, name)
    assert [int(bar[0].text.split()[-2].replace(",", "")) for bar in bars] == expected
    sizes = [sum(int(part.get(length)) for part in bar if tag(part) == "rect") for bar in bars]
    longest, most = max(sizes), max(expected)
    assert longest > 0 or most == 0
    assert all(abs(size * most - runs * longest) <= most for size, runs in zip(sizes, expected))


def check_markers(picture, expected):
    """Each dismissal has a marker inside the picture, and no other marker, bar or card covers it."""
    assert [marker[0].text for marker in groups(picture, "wicket")] == expected
    discs = {marker[1] for marker in groups(picture, "wicket")}
    centers = []
    for element, dx, dy in placed(picture):
        if element in discs:
            x, y = int(element.get("cx")) + dx, int(element.get("cy")) + dy
            assert 10 <= x <= int(picture.get("width")) - 10
            assert 10 <= y <= int(picture.get("height")) - 10
            assert all(math.dist((x, y), other) > 20 for other in centers)
            centers.append((x, y))
        elif tag(element) == "rect":
            left, top = int(element.get("x")) + dx, int(element.get("y")) + dy
            right, bottom = left + int(element.get("width")), top + int(element.get("height"))
            assert not any(left - 10 < x < right + 10 and top - 10 < y < bottom + 10 for x, y in centers)


def drawn_turning_points(picture):
    spans = [re.findall(r"(\d+)\.(\d)", band[0].text) for band in groups(picture, "turning-point")]
    numbers = [[6 * int(over) + int(ball) for over, ball in span] for span in spans]
    rates = re.findall(r"Required rate \w+ from (\d+)\.(\d\d) to (\d+)\.(\d\d)", " ".join(picture.itertext()))
    assert len(rates) == len(numbers)
    return [(n[0], n[-1], int(a + b), int(c + d)) for n, (a, b, c, d) in zip(numbers, rates)]


def check_scoreboard(picture, match):
    expected = [model.headline(match)]
    for team, balls in zip(TEAMS, batted(match)):
        score = model.scores(balls)[-1]
        bowled = f"{score.balls // 6}.{score.balls % 6}".removesuffix(".0")
        details = f"{bowled} of {counted(match.overs, 'over')} · {counted(score.extras, 'extra')}"
        expected += [team, details, f"{score.runs}/{score.wickets}"]
    assert words(picture) == expected
    assert picture[0].text == model.headline(match)
    assert [text.get("fill") for text in shapes(picture, "text")[3::3]] == COLORS[:len(batted(match))]


def check_match(match):
    first, chase = match.first, match.chase
    check_scoreboard(draw(match, "--chart", "score"), match)
    pictures = {chart: draw(match, "--chart", chart) for chart in ["overs", "partnerships", "chase"]}
    check_bars(pictures["overs"], "over", "height", model.over_runs(first) + model.over_runs(chase))
    check_bars(pictures["partnerships"], "partnership", "width", model.partnerships(first) + model.partnerships(chase))
    for picture in pictures.values():
        check_markers(picture, model.wicket_labels(first) + model.wicket_labels(chase))
    expected = model.turning_points(chase, total(first) + 1, match.overs)
    assert drawn_turning_points(pictures["chase"]) == expected


matches = {f"seed {seed}": model.random_match(seed) for seed in range(300)} | model.ODD_MATCHES
for name, match in matches.items():
    try:
        check_match(match)
    except Exception as failure:
        raise AssertionError(f"in the match with {name}") from failure

# The matches have to reach every kind of headline.
for kind in ["batting first", "set a target", "need", "won by .* run", "won by .* wicket", "tied"]:
    assert any(re.search(kind, model.headline(match)) for match in matches.values()), kind
