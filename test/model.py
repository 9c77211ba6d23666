"""Random matches, and a plain model of what the spec says about them."""
import itertools
import math
import random
from collections import namedtuple
from fractions import Fraction

Ball = namedtuple("Ball", "team striker non_striker runs extras call dismissed bowler how fielder", defaults=["", "", ""])
Match = namedtuple("Match", "first chase overs wickets all_out", defaults=[False])
Score = namedtuple("Score", "runs extras wickets balls")
TEAMS = ["Owls & <Co>", 'Foxes, "the"']


def is_legal(ball):
    return ball.call not in ("wide", "no-ball")


def total(balls):
    return sum(ball.runs + ball.extras for ball in balls)


def play(rng, team, overs, wickets, target):
    """Returns an innings, which may be a collapse, be full of wides or be unfinished."""
    out_chance = rng.choice([0.2 / overs, 1 / overs, 0.6])
    call_chance = rng.choice([0.05, 0.5])
    stop_chance = rng.choice([0, 0, 0.2 / overs])
    names = (f"Batter {n}" for n in itertools.count(1))
    pair, balls, legal, runs, fallen = [next(names), next(names)], [], 0, 0, 0
    while legal < 6 * overs and fallen < wickets and runs < target:
        calls = ["wide", "no-ball", "bye", "leg-bye", "penalty"]
        call = rng.choice(calls) if rng.random() < call_chance else ""
        hit = 0 if call in ("wide", "bye", "leg-bye") else rng.choice([0, 0, 1, 1, 2, 4, 6])
        out = rng.choice(pair) if rng.random() < out_chance else ""
        ball = Ball(team, *pair, hit, rng.choice([1, 1, 5]) if call else 0, call, out)
        balls.append(ball)
        legal, runs, fallen = legal + is_legal(ball), runs + hit + ball.extras, fallen + bool(out)
        if out or rng.random() < 0.02:  # The second is a retirement.
            pair[pair.index(out or pair[0])] = next(names)
        rng.shuffle(pair)
        if rng.random() < stop_chance:
            break
    return balls


def random_match(seed):
    rng = random.Random(seed)
    overs, wickets = rng.choice([1, 2, 5, 20, 21, 50, 120]), rng.choice([1, 3, 10, 10])
    first = play(rng, TEAMS[0], overs, wickets, math.inf)
    chase = play(rng, TEAMS[1], overs, wickets, total(first) + 1) if seed % 10 else []
    return Match(first, chase, overs, wickets)


def written(first, chase, overs, wickets):
    """Makes a match from each innings' runs, extras, calls and dismissals. Ann and Bea always bat."""
    both = [[Ball(team, "Ann", "Bea", *row) for row in rows] for team, rows in zip(TEAMS, [first, chase])]
    return Match(*both, overs, wickets)


DOT, SINGLE, SIX, WIDE = (0, 0, "", ""), (1, 0, "", ""), (6, 0, "", ""), (0, 1, "wide", "")
BOWLED, STUMPED_OFF_WIDE = (0, 0, "", "Ann"), (0, 1, "wide", "Ann")

# These are what random matches seldom or never have.
ODD_MATCHES = {
    "a tie": written([SINGLE] * 6, [SIX] + [DOT] * 5, 1, 10),
    "no runs": written([BOWLED], [BOWLED], 20, 1),
    "no legal balls": written([STUMPED_OFF_WIDE] * 10, [STUMPED_OFF_WIDE] * 10, 20, 10),
    "a last wicket on the winning ball": written([SIX], [BOWLED, SIX, STUMPED_OFF_WIDE], 2, 2),
    "wickets at the top right": written([SIX] * 5 + [STUMPED_OFF_WIDE] * 9 + [(1, 0, "", "Bea")], [], 1, 10),
    "a chase that comes back into reach": written([SIX] * 5, [DOT, WIDE, DOT, (6, 5, "no-ball", ""), SIX, SIX], 1, 10),
    "a swing that's under a pixel wide": written([SIX] * 1199 + [(5, 0, "", "")], [SIX] * 4 + [(6, 20, "no-ball", ""), SIX], 200, 10),
    "the highest scores": written([(999, 999, "penalty", "Ann")] * 6, [(999, 999, "no-ball", "Bea")] * 7, 1, 10),
    "ten wickets outside the best stand": Match(
        [Ball(TEAMS[0], "Cat", "Dee", *SIX)] + written([STUMPED_OFF_WIDE] * 10, [], 20, 10).first, [], 20, 10,
    ),
    "nobody left after a wide that levels the scores": written([SINGLE], [DOT, WIDE], 1, 10)._replace(all_out=True),
    "nobody left before a legal ball": written([SIX], [WIDE], 1, 10)._replace(all_out=True),
    "the most overs": written([SIX] * 99 + [BOWLED], [SIX] * 40 + [BOWLED] + [DOT] * 30, 1000, 10),
}


def stopped_match(seed):
    """Returns a random match, often cut short, whose last team has nobody left to bat."""
    match, rng = random_match(seed), random.Random(f"stop {seed}")
    last = "chase" if match.chase else "first"
    balls = getattr(match, last)
    kept = len(balls) if rng.random() < 0.3 else rng.randint(1, len(balls))
    return match._replace(all_out=True, **{last: balls[:kept]})


def batted(match):
    return [balls for balls in [match.first, match.chase] if balls]


def scores(balls):
    """Returns the score at the start, and after each delivery."""
    found = [Score(0, 0, 0, 0)]
    for ball in balls:
        runs, extras, wickets, legal = found[-1]
        found.append(Score(
            runs + ball.runs + ball.extras, extras + ball.extras, wickets + bool(ball.dismissed), legal + is_legal(ball),
        ))
    return found


def has_ended(match, balls):
    score = scores(balls)[-1]
    is_nobody_left = match.all_out and balls is batted(match)[-1]
    return score.balls == 6 * match.overs or score.wickets == match.wickets or is_nobody_left


def counted(number, noun):
    return f"{number:,} {noun}" + ("" if number == 1 else "s")


def headline(match):
    lead = total(match.first) - total(match.chase)
    if not match.chase:
        return f"{TEAMS[0]} set a target of {lead + 1}" if has_ended(match, match.first) else f"{TEAMS[0]} are batting first"
    if lead < 0:
        return f"{TEAMS[1]} won by {counted(match.wickets - scores(match.chase)[-2].wickets, 'wicket')}"
    if not has_ended(match, match.chase):
        left = 6 * match.overs - scores(match.chase)[-1].balls
        return f"{TEAMS[1]} need {counted(lead + 1, 'run')} from {counted(left, 'ball')}"
    return f"{TEAMS[0]} won by {counted(lead, 'run')}" if lead else "Match tied"


def split(balls, key):
    """Splits an innings wherever the key changes. The key is given a delivery and the score before it."""
    spells = itertools.groupby(zip(balls, scores(balls)), lambda both: key(*both))
    return [[ball for ball, _ in spell] for _, spell in spells]


def overs(balls):
    return split(balls, lambda _, before: before.balls // 6)


def partnerships(balls):
    return split(balls, lambda ball, before: ({ball.striker, ball.non_striker}, before.wickets))


def best_stands(balls, limit):
    """Returns the partnerships that get their own bar, and the others. Both are in order of play."""
    spells = partnerships(balls)
    ranked = sorted(range(len(spells)), key=lambda at: (-total(spells[at]), sum(map(is_legal, spells[at])), at))
    best = ranked[:limit]
    return [spells[at] for at in sorted(best)], [spell for at, spell in enumerate(spells) if at not in best]


def falls(match):
    """Returns each dismissal's innings, its over and the score just after it."""
    return [
        (innings, before.balls // 6, after)
        for innings, balls in enumerate(batted(match))
        for ball, before, after in zip(balls, scores(balls), scores(balls)[1:])
        if ball.dismissed
    ]


def wicket_labels(balls):
    falls = [(at, ball) for at, ball in enumerate(balls) if ball.dismissed]
    return [f"{ball.dismissed} out, {total(balls[:at + 1])}/{n + 1}" for n, (at, ball) in enumerate(falls)]


def scores_by_ball(balls):
    """Returns the score at the start, and just after each legal ball."""
    return [next(same) for _, same in itertools.groupby(scores(balls), lambda score: score.balls)]


def required_rates(match):
    """Returns the rate in hundredths after each number of balls at which the chase is in reach."""
    rates, final = {}, scores(match.chase)[-1]
    for score in scores_by_ball(match.chase) if match.chase else []:
        needed, left = total(match.first) + 1 - score.runs, 6 * match.overs - score.balls
        is_nobody_left = match.all_out and score == final
        if 0 < needed <= 6 * left and score.wickets < match.wickets and not is_nobody_left:
            rates[score.balls] = math.floor(Fraction(600 * needed, left) + Fraction(1, 2))
    return rates


def turning_points(match):
    """Returns each one's first ball, last ball, and rates before and after, in order of play."""
    rates = required_rates(match)
    stretches = [
        (a, b) for a, b in itertools.combinations(rates, 2)
        if b - a <= 6 * math.ceil(match.overs / 10) and rates[a] != rates[b]
    ]
    stretches.sort(key=lambda s: (-abs(rates[s[0]] - rates[s[1]]), s[1], -s[0]))
    chosen, used = [], set()
    for a, b in stretches:
        if len(chosen) < 3 and used.isdisjoint(range(a, b)):
            chosen.append((a + 1, b, rates[a], rates[b]))
            used.update(range(a, b))
    return sorted(chosen)


# How each way out reads. The first five are the bowler's wickets.
WAYS_OUT = {
    "bowled": "b {bowler}", "caught": "c {fielder} b {bowler}", "lbw": "lbw b {bowler}",
    "stumped": "st {fielder} b {bowler}", "hit-wicket": "hit wicket b {bowler}",
    "run-out": "run out ({fielder})", "other": "out",
}
BOWLERS_WICKETS = list(WAYS_OUT)[:5]


def possible_ways_out(ball):
    if ball.dismissed != ball.striker or ball.runs or ball.call in ("no-ball", "bye", "leg-bye"):
        return ["run-out", "other"]
    return ["stumped", "hit-wicket", "run-out", "other"] if ball.call == "wide" else list(WAYS_OUT)


def with_bowlers(match, rng):
    """Gives each over a bowler, who may be replaced partway through, and each dismissal a way out."""
    names, change_chance = [f"Bowler {n}" for n in range(4)], rng.choice([0, 0.1])

    def bowled(balls):
        for over in overs(balls):
            bowler = rng.choice(names)
            for ball in over:
                bowler = rng.choice(names) if rng.random() < change_chance else bowler
                how = rng.choice(possible_ways_out(ball)) if ball.dismissed else ""
                fielders = {"caught": names, "stumped": names, "run-out": names + [""]}.get(how, [""])
                yield ball._replace(bowler=bowler, how=how, fielder=rng.choice(fielders))

    return match._replace(first=list(bowled(match.first)), chase=list(bowled(match.chase)))


def quiet_match(seed):
    """Returns an innings with many maidens, whose few batters often leave, return and bat again."""
    rng, names = random.Random(seed), ["Ann", "Bea", "Cat", "Dee"]
    pair, balls = names[:2], []
    while len(balls) < 120 and scores(balls)[-1].wickets < 10:
        pair = rng.sample(names, 2) if rng.random() < 0.1 else pair
        call = rng.choice(["wide", "no-ball", "bye", "leg-bye", "penalty"]) if rng.random() < 0.15 else ""
        hit = rng.randrange(8) if call in ("", "no-ball", "penalty") and rng.random() < 0.1 else 0
        out = rng.choice(pair) if rng.random() < 0.08 else ""
        balls.append(Ball(TEAMS[0], *pair, hit, rng.choice([1, 4, 6]) if call else 0, call, out))
    return Match(balls, [], 20, 10)


def two_decimals(runs, balls):
    if not balls:
        return "–"
    return "{}.{:02}".format(*divmod(math.floor(Fraction(100 * runs, balls) + Fraction(1, 2)), 100))


def overs_bowled(balls):
    return "{}.{}".format(*divmod(sum(map(is_legal, balls)), 6))


def way_out(ball):
    if ball.how == "caught" and ball.fielder == ball.bowler:
        return f"c & b {ball.bowler}"
    return WAYS_OUT[ball.how or "other"].format(**ball._asdict()).removesuffix(" ()")


def batting_lines(balls):
    """Returns each batter's name, way out, and figures by their headings."""
    stays = []  # Each has a name, and the position of each delivery that it was in for.
    for at, ball in enumerate(balls):
        for name in [ball.striker, ball.non_striker]:
            going_on = [stay for who, stay in stays if who == name and balls[stay[-1]].dismissed != name]
            if going_on:
                going_on[0].append(at)
            else:
                stays.append((name, [at]))

    for name, stay in stays:
        faced = [balls[at].runs for at in stay if balls[at].striker == name and balls[at].call != "wide"]
        figures = {"R": sum(faced), "B": len(faced), "4s": faced.count(4), "6s": faced.count(6)}
        figures["SR"] = two_decimals(100 * sum(faced), len(faced))
        if balls[stay[-1]].dismissed == name:
            score = scores(balls)[stay[-1] + 1]
            yield name, way_out(balls[stay[-1]]), figures | {"Fall": f"{score.runs}/{score.wickets}"}
        else:
            yield name, "not out" if stay[-1] == len(balls) - 1 else "retired", figures


def charged(balls):
    return sum(ball.runs + (0 if is_legal(ball) else ball.extras) for ball in balls)


def bowling_lines(balls):
    """Returns each bowler's name, and figures by their headings."""
    maidens = [over for over in overs(balls) if overs_bowled(over) == "1.0" and charged(over) == 0]
    for name in dict.fromkeys(ball.bowler for ball in balls if ball.bowler):
        own = [ball for ball in balls if ball.bowler == name]
        yield name, {
            "O": overs_bowled(own),
            "M": sum({ball.bowler for ball in over} == {name} for over in maidens),
            "R": charged(own),
            "W": sum(ball.how in BOWLERS_WICKETS for ball in own),
            "Econ": two_decimals(6 * charged(own), sum(map(is_legal, own))),
        }
