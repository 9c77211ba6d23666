#!/usr/bin/env python3
"""Plays random matches, and checks what the built program draws against a plain model of the spec."""
import csv
import io
import itertools
import math
import os
import random
import re
import subprocess
import xml.etree.ElementTree as ElementTree
from collections import Counter, namedtuple
from fractions import Fraction

Ball = namedtuple("Ball", "team striker non_striker runs extras call dismissed")
TEAMS = ["Owls & <Co>", 'Foxes, "the"']


def is_legal(ball):
    return ball.call not in ("wide", "no-ball")


def total(balls):
    return sum(ball.runs + ball.extras for ball in balls)


def play(rng, team, overs, wickets, target):
    """Returns an innings, which may be a collapse, be full of wides or be unfinished."""
    out_chance = rng.choice([0.2 / overs, 1 / overs, 0.6])
    call_chance = rng.choice([0.05, 0.5])
    stop_chance = rng.choice([0, 0, 0.2 / overs])
    names = (f"Batter {n}" for n in itertools.count(1))
    pair, balls, legal, runs, fallen = [next(names), next(names)], [], 0, 0, 0
    while legal < 6 * overs and fallen < wickets and runs < target:
        calls = ["wide", "no-ball", "bye", "leg-bye", "penalty"]
        call = rng.choice(calls) if rng.random() < call_chance else ""
        hit = 0 if call in ("wide", "bye", "leg-bye") else rng.choice([0, 0, 1, 1, 2, 4, 6])
        out = rng.choice(pair) if rng.random() < out_chance else ""
        ball = Ball(team, *pair, hit, rng.choice([1, 1, 5]) if call else 0, call, out)
        balls.append(ball)
        legal, runs, fallen = legal + is_legal(ball), runs + hit + ball.extras, fallen + bool(out)
        if out or rng.random() < 0.02:  # The second is a retirement.
            pair[pair.index(out or pair[0])] = next(names)
        rng.shuffle(pair)
        if rng.random() < stop_chance:
            break
    return balls


def model_overs(balls):
    runs, legal = Counter(), 0
    for ball in balls:
        runs[legal // 6] += ball.runs + ball.extras
        legal += is_legal(ball)
    return list(runs.values())


def model_partnerships(balls):
    pairs = itertools.groupby(balls, lambda ball: {ball.striker, ball.non_striker})
    return [total(spell) for _, spell in pairs]


def model_wickets(balls):
    falls = [(at, ball) for at, ball in enumerate(balls) if ball.dismissed]
    return [f"{ball.dismissed} out, {total(balls[:at + 1])}/{n + 1}" for n, (at, ball) in enumerate(falls)]


def model_turning_points(chase, target, overs):
    """Returns each one's first ball, last ball, and rates before and after, in order of play."""
    scores = [0] + [total(chase[:at + 1]) for at, ball in enumerate(chase) if is_legal(ball)]
    rates = {}
    for bowled, score in enumerate(scores):
        needed, left = target - score, 6 * overs - bowled
        if 0 < needed <= 6 * left:
            rates[bowled] = math.floor(Fraction(600 * needed, left) + Fraction(1, 2))
    stretches = [
        (a, b) for a, b in itertools.combinations(rates, 2)
        if b - a <= 6 * math.ceil(overs / 10) and rates[a] != rates[b]
    ]
    stretches.sort(key=lambda s: (-abs(rates[s[0]] - rates[s[1]]), s[1], -s[0]))
    chosen, used = [], set()
    for a, b in stretches:
        if len(chosen) < 3 and used.isdisjoint(range(a, b)):
            chosen.append((a + 1, b, rates[a], rates[b]))
            used.update(range(a, b))
    return sorted(chosen)


def tag(element):
    return element.tag.split("}")[1]


def placed(element, x=0, y=0):
    """Yields each element in the order that it's drawn, with the offset that applies to it."""
    dx, dy = map(int, re.findall(r"-?\d+", element.get("transform", "0 0")))
    yield element, x + dx, y + dy
    for child in element:
        yield from placed(child, x + dx, y + dy)


def draw(balls, overs, wickets, chart):
    log = io.StringIO()
    csv.writer(log).writerows([Ball._fields, *balls])
    command = [os.environ["PROGRAM"], "--overs", str(overs), "--wickets", str(wickets), "--chart", chart]
    done = subprocess.run(command, input=log.getvalue().encode(), stdout=subprocess.PIPE, check=True)
    return ElementTree.fromstring(done.stdout)


def groups(picture, name):
    return [element for element in picture.iter() if element.get("class") == name]


def check_bars(picture, name, length, expected):
    """Each bar has the right number of runs, and they're all drawn to one scale."""
    bars = groups(picture, name)
    assert [int(bar[0].text.split()[-2].replace(",", "")) for bar in bars] == expected
    sizes = [sum(int(part.get(length)) for part in bar if tag(part) == "rect") for bar in bars]
    longest, most = max(sizes), max(expected)
    assert longest > 0 or most == 0
    assert all(abs(size * most - runs * longest) <= most for size, runs in zip(sizes, expected))


def check_markers(picture, expected):
    """Each dismissal has a marker inside the picture, and no other marker, bar or card covers it."""
    assert [marker[0].text for marker in groups(picture, "wicket")] == expected
    discs = {marker[1] for marker in groups(picture, "wicket")}
    centers = []
    for element, dx, dy in placed(picture):
        if element in discs:
            x, y = int(element.get("cx")) + dx, int(element.get("cy")) + dy
            assert 10 <= x <= int(picture.get("width")) - 10
            assert 10 <= y <= int(picture.get("height")) - 10
            assert all(math.dist((x, y), other) > 20 for other in centers)
            centers.append((x, y))
        elif tag(element) == "rect":
            left, top = int(element.get("x")) + dx, int(element.get("y")) + dy
            right, bottom = left + int(element.get("width")), top + int(element.get("height"))
            assert not any(left - 10 < x < right + 10 and top - 10 < y < bottom + 10 for x, y in centers)


def drawn_turning_points(picture):
    spans = [re.findall(r"(\d+)\.(\d)", band[0].text) for band in groups(picture, "turning-point")]
    numbers = [[6 * int(over) + int(ball) for over, ball in span] for span in spans]
    rates = re.findall(r"Required rate \w+ from (\d+)\.(\d\d) to (\d+)\.(\d\d)", " ".join(picture.itertext()))
    assert len(rates) == len(numbers)
    return [(n[0], n[-1], int(a + b), int(c + d)) for n, (a, b, c, d) in zip(numbers, rates)]


def check_match(first, chase, overs, wickets):
    pictures = {chart: draw(first + chase, overs, wickets, chart) for chart in ["overs", "partnerships", "chase"]}
    check_bars(pictures["overs"], "over", "height", model_overs(first) + model_overs(chase))
    check_bars(pictures["partnerships"], "partnership", "width", model_partnerships(first) + model_partnerships(chase))
    for picture in pictures.values():
        check_markers(picture, model_wickets(first) + model_wickets(chase))
    expected = model_turning_points(chase, total(first) + 1, overs)
    assert drawn_turning_points(pictures["chase"]) == expected


for seed in range(300):
    rng = random.Random(seed)
    overs, wickets = rng.choice([1, 2, 5, 20, 21, 50, 120]), rng.choice([1, 3, 10, 10])
    first = play(rng, TEAMS[0], overs, wickets, math.inf)
    chase = play(rng, TEAMS[1], overs, wickets, total(first) + 1) if seed % 10 else []
    try:
        check_match(first, chase, overs, wickets)
    except Exception as failure:
        raise AssertionError(f"in the match with seed {seed}") from failure
