"""Random matches, and a plain model of what the spec says about them."""
import itertools
import math
from collections import Counter, namedtuple
from fractions import Fraction

Ball = namedtuple("Ball", "team striker non_striker runs extras call dismissed")
TEAMS = ["Owls & <Co>", 'Foxes, "the"']


def is_legal(ball):
    return ball.call not in ("wide", "no-ball")


def total(balls):
    return sum(ball.runs + ball.extras for ball in balls)


def play(rng, team, overs, wickets, target):
    """Returns an innings, which may be a collapse, be full of wides or be unfinished."""
    out_chance = rng.choice([0.2 / overs, 1 / overs, 0.6])
    call_chance = rng.choice([0.05, 0.5])
    stop_chance = rng.choice([0, 0, 0.2 / overs])
    names = (f"Batter {n}" for n in itertools.count(1))
    pair, balls, legal, runs, fallen = [next(names), next(names)], [], 0, 0, 0
    while legal < 6 * overs and fallen < wickets and runs < target:
        calls = ["wide", "no-ball", "bye", "leg-bye", "penalty"]
        call = rng.choice(calls) if rng.random() < call_chance else ""
        hit = 0 if call in ("wide", "bye", "leg-bye") else rng.choice([0, 0, 1, 1, 2, 4, 6])
        out = rng.choice(pair) if rng.random() < out_chance else ""
        ball = Ball(team, *pair, hit, rng.choice([1, 1, 5]) if call else 0, call, out)
        balls.append(ball)
        legal, runs, fallen = legal + is_legal(ball), runs + hit + ball.extras, fallen + bool(out)
        if out or rng.random() < 0.02:  # The second is a retirement.
            pair[pair.index(out or pair[0])] = next(names)
        rng.shuffle(pair)
        if rng.random() < stop_chance:
            break
    return balls


def over_runs(balls):
    runs, legal = Counter(), 0
    for ball in balls:
        runs[legal // 6] += ball.runs + ball.extras
        legal += is_legal(ball)
    return list(runs.values())


def partnerships(balls):
    pairs = itertools.groupby(balls, lambda ball: {ball.striker, ball.non_striker})
    return [total(spell) for _, spell in pairs]


def wicket_labels(balls):
    falls = [(at, ball) for at, ball in enumerate(balls) if ball.dismissed]
    return [f"{ball.dismissed} out, {total(balls[:at + 1])}/{n + 1}" for n, (at, ball) in enumerate(falls)]


def turning_points(chase, target, overs):
    """Returns each one's first ball, last ball, and rates before and after, in order of play."""
    scores = [0] + [total(chase[:at + 1]) for at, ball in enumerate(chase) if is_legal(ball)]
    rates = {}
    for bowled, score in enumerate(scores):
        needed, left = target - score, 6 * overs - bowled
        if 0 < needed <= 6 * left:
            rates[bowled] = math.floor(Fraction(600 * needed, left) + Fraction(1, 2))
    stretches = [
        (a, b) for a, b in itertools.combinations(rates, 2)
        if b - a <= 6 * math.ceil(overs / 10) and rates[a] != rates[b]
    ]
    stretches.sort(key=lambda s: (-abs(rates[s[0]] - rates[s[1]]), s[1], -s[0]))
    chosen, used = [], set()
    for a, b in stretches:
        if len(chosen) < 3 and used.isdisjoint(range(a, b)):
            chosen.append((a + 1, b, rates[a], rates[b]))
            used.update(range(a, b))
    return sorted(chosen)
