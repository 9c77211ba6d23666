"""Makes the matches that the pictures are checked with: random ones, and a few odd ones."""
import itertools
import math
import random

import model
from model import TEAMS, WAYS_OUT, Ball, Match, is_legal, total


def play(rng, team, overs, wickets, target):
    """Returns an innings, which may be a collapse, be full of wides or be unfinished."""
    out_chance = rng.choice([0.2 / overs, 1 / overs, 0.6])
    call_chance = rng.choice([0.05, 0.5])
    stop_chance = rng.choice([0, 0, 0.2 / overs])
    names = (f"Batter {n}" for n in itertools.count(1))
    pair, balls, legal, runs, fallen = [next(names), next(names)], [], 0, 0, 0
    while legal < 6 * overs and fallen < wickets and runs < target:
        calls = ["wide", "no-ball", "bye", "leg-bye", "penalty"]
        call = rng.choice(calls) if rng.random() < call_chance else ""
        hit = 0 if call in ("wide", "bye", "leg-bye") else rng.choice([0, 0, 1, 1, 2, 4, 6])
        out = rng.choice(pair) if rng.random() < out_chance else ""
        ball = Ball(team, *pair, hit, rng.choice([1, 1, 5]) if call else 0, call, out)
        balls.append(ball)
        legal, runs, fallen = legal + is_legal(ball), runs + hit + ball.extras, fallen + bool(out)
        if out or rng.random() < 0.02:  # The second is a retirement.
            pair[pair.index(out or pair[0])] = next(names)
        rng.shuffle(pair)
        if rng.random() < stop_chance:
            break
    return balls


def random_match(seed):
    rng = random.Random(seed)
    overs, wickets = rng.choice([1, 2, 5, 20, 21, 50, 120]), rng.choice([1, 3, 10, 10])
    first = play(rng, TEAMS[0], overs, wickets, math.inf)
    chase = play(rng, TEAMS[1], overs, wickets, total(first) + 1) if seed % 10 else []
    return Match(first, chase, overs, wickets)


def stopped_match(seed):
    """Returns a random match, often cut short, whose last team has nobody left to bat."""
    match, rng = random_match(seed), random.Random(f"stop {seed}")
    last = "chase" if match.chase else "first"
    balls = getattr(match, last)
    kept = len(balls) if rng.random() < 0.3 else rng.randint(1, len(balls))
    return match._replace(all_out=True, **{last: balls[:kept]})


def quiet_match(seed):
    """Returns an innings with many maidens, whose few batters often leave, return and bat again."""
    rng, names = random.Random(seed), ["Ann", "Bea", "Cat", "Dee"]
    pair, balls = names[:2], []
    while len(balls) < 120 and model.scores(balls)[-1].wickets < 10:
        pair = rng.sample(names, 2) if rng.random() < 0.1 else pair
        call = rng.choice(["wide", "no-ball", "bye", "leg-bye", "penalty"]) if rng.random() < 0.15 else ""
        hit = rng.randrange(8) if call in ("", "no-ball", "penalty") and rng.random() < 0.1 else 0
        out = rng.choice(pair) if rng.random() < 0.08 else ""
        balls.append(Ball(TEAMS[0], *pair, hit, rng.choice([1, 4, 6]) if call else 0, call, out))
    return Match(balls, [], 20, 10)


def possible_ways_out(ball):
    if ball.dismissed != ball.striker or ball.runs or ball.call in ("no-ball", "bye", "leg-bye"):
        return ["run-out", "other"]
    return ["stumped", "hit-wicket", "run-out", "other"] if ball.call == "wide" else list(WAYS_OUT)


def with_bowlers(match, rng):
    """Gives each over a bowler, who may be replaced partway through, and each dismissal a way out."""
    names, change_chance = [f"Bowler {n}" for n in range(4)], rng.choice([0, 0.1])

    def bowled(balls):
        for over in model.overs(balls):
            bowler = rng.choice(names)
            for ball in over:
                bowler = rng.choice(names) if rng.random() < change_chance else bowler
                how = rng.choice(possible_ways_out(ball)) if ball.dismissed else ""
                fielders = {"caught": names, "stumped": names, "run-out": names + [""]}.get(how, [""])
                yield ball._replace(bowler=bowler, how=how, fielder=rng.choice(fielders))

    return match._replace(first=list(bowled(match.first)), chase=list(bowled(match.chase)))


def written(first, chase, overs, wickets):
    """Makes a match from each innings' runs, extras, calls and dismissals. Ann and Bea always bat."""
    both = [[Ball(team, "Ann", "Bea", *row) for row in rows] for team, rows in zip(TEAMS, [first, chase])]
    return Match(*both, overs, wickets)


DOT, SINGLE, SIX, WIDE = (0, 0, "", ""), (1, 0, "", ""), (6, 0, "", ""), (0, 1, "wide", "")
BOWLED, STUMPED_OFF_WIDE = (0, 0, "", "Ann"), (0, 1, "wide", "Ann")

# These are what random matches seldom or never have.
ODD_MATCHES = {
    "a tie": written([SINGLE] * 6, [SIX] + [DOT] * 5, 1, 10),
    "no runs": written([BOWLED], [BOWLED], 20, 1),
    "no legal balls": written([STUMPED_OFF_WIDE] * 10, [STUMPED_OFF_WIDE] * 10, 20, 10),
    "a last wicket on the winning ball": written([SIX], [BOWLED, SIX, STUMPED_OFF_WIDE], 2, 2),
    "wickets at the top right": written([SIX] * 5 + [STUMPED_OFF_WIDE] * 9 + [(1, 0, "", "Bea")], [], 1, 10),
    "a chase that comes back into reach": written([SIX] * 5, [DOT, WIDE, DOT, (6, 5, "no-ball", ""), SIX, SIX], 1, 10),
    "a swing that's under a pixel wide": written([SIX] * 1199 + [(5, 0, "", "")], [SIX] * 4 + [(6, 20, "no-ball", ""), SIX], 200, 10),
    "the highest scores": written([(999, 999, "penalty", "Ann")] * 6, [(999, 999, "no-ball", "Bea")] * 7, 1, 10),
    "ten wickets outside the best stand": Match(
        [Ball(TEAMS[0], "Cat", "Dee", *SIX)] + written([STUMPED_OFF_WIDE] * 10, [], 20, 10).first, [], 20, 10,
    ),
    "nobody left after a wide that levels the scores": written([SINGLE], [DOT, WIDE], 1, 10)._replace(all_out=True),
    "nobody left before a legal ball": written([SIX], [WIDE], 1, 10)._replace(all_out=True),
    "the most overs": written([SIX] * 99 + [BOWLED], [SIX] * 40 + [BOWLED] + [DOT] * 30, 1000, 10),
}


def all_matches():
    """Returns each match by a name that says how to make it again."""
    return (
        {f"seed {seed}": random_match(seed) for seed in range(300)}
        | ODD_MATCHES
        | {f"quiet seed {seed}": quiet_match(seed) for seed in range(50)}
        | {f"stopped seed {seed}": stopped_match(seed) for seed in range(300, 360)}
    )
