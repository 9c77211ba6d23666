"""A plain model of what the spec says about a match. It shares nothing with the program that it checks."""
import itertools
import math
from collections import namedtuple
from fractions import Fraction

Ball = namedtuple("Ball", "team striker non_striker runs extras call dismissed bowler how fielder", defaults=["", "", ""])
Match = namedtuple("Match", "first chase overs wickets all_out", defaults=[False])
Score = namedtuple("Score", "runs extras wickets balls")
TEAMS = ["Owls & <Co>", 'Foxes, "the"']


def is_legal(ball):
    return ball.call not in ("wide", "no-ball")


def total(balls):
    return sum(ball.runs + ball.extras for ball in balls)


def batted(match):
    return [balls for balls in [match.first, match.chase] if balls]


def scores(balls):
    """Returns the score at the start, and after each delivery."""
    found = [Score(0, 0, 0, 0)]
    for ball in balls:
        runs, extras, wickets, legal = found[-1]
        found.append(Score(
            runs + ball.runs + ball.extras, extras + ball.extras, wickets + bool(ball.dismissed), legal + is_legal(ball),
        ))
    return found


def has_ended(match, balls):
    score = scores(balls)[-1]
    is_nobody_left = match.all_out and balls is batted(match)[-1]
    return score.balls == 6 * match.overs or score.wickets == match.wickets or is_nobody_left


def counted(number, noun):
    return f"{number:,} {noun}" + ("" if number == 1 else "s")


def headline(match):
    lead = total(match.first) - total(match.chase)
    if not match.chase:
        return f"{TEAMS[0]} set a target of {lead + 1}" if has_ended(match, match.first) else f"{TEAMS[0]} are batting first"
    if lead < 0:
        return f"{TEAMS[1]} won by {counted(match.wickets - scores(match.chase)[-2].wickets, 'wicket')}"
    if not has_ended(match, match.chase):
        left = 6 * match.overs - scores(match.chase)[-1].balls
        return f"{TEAMS[1]} need {counted(lead + 1, 'run')} from {counted(left, 'ball')}"
    return f"{TEAMS[0]} won by {counted(lead, 'run')}" if lead else "Match tied"


def split(balls, key):
    """Splits an innings wherever the key changes. The key is given a delivery and the score before it."""
    spells = itertools.groupby(zip(balls, scores(balls)), lambda both: key(*both))
    return [[ball for ball, _ in spell] for _, spell in spells]


def overs(balls):
    return split(balls, lambda _, before: before.balls // 6)


def partnerships(balls):
    return split(balls, lambda ball, before: ({ball.striker, ball.non_striker}, before.wickets))


def best_stands(balls, limit):
    """Returns the partnerships that get their own bar, and the others. Both are in order of play."""
    spells = partnerships(balls)
    ranked = sorted(range(len(spells)), key=lambda at: (-total(spells[at]), sum(map(is_legal, spells[at])), at))
    best = ranked[:limit]
    return [spells[at] for at in sorted(best)], [spell for at, spell in enumerate(spells) if at not in best]


def falls(match):
    """Returns each dismissal's innings, its over and the score just after it."""
    return [
        (innings, before.balls // 6, after)
        for innings, balls in enumerate(batted(match))
        for ball, before, after in zip(balls, scores(balls), scores(balls)[1:])
        if ball.dismissed
    ]


def wicket_labels(balls):
    falls = [(at, ball) for at, ball in enumerate(balls) if ball.dismissed]
    return [f"{ball.dismissed} out, {total(balls[:at + 1])}/{n + 1}" for n, (at, ball) in enumerate(falls)]


def all_wicket_labels(match):
    return wicket_labels(match.first) + wicket_labels(match.chase)


def scores_by_ball(balls):
    """Returns the score at the start, and just after each legal ball."""
    return [next(same) for _, same in itertools.groupby(scores(balls), lambda score: score.balls)]


def required_rates(match):
    """Returns the rate in hundredths after each number of balls at which the chase is in reach."""
    rates, final = {}, scores(match.chase)[-1]
    for score in scores_by_ball(match.chase) if match.chase else []:
        needed, left = total(match.first) + 1 - score.runs, 6 * match.overs - score.balls
        is_nobody_left = match.all_out and score == final
        if 0 < needed <= 6 * left and score.wickets < match.wickets and not is_nobody_left:
            rates[score.balls] = math.floor(Fraction(600 * needed, left) + Fraction(1, 2))
    return rates


def turning_points(match):
    """Returns each one's first ball, last ball, and rates before and after, in order of play."""
    rates = required_rates(match)
    stretches = [
        (a, b) for a, b in itertools.combinations(rates, 2)
        if b - a <= 6 * math.ceil(match.overs / 10) and rates[a] != rates[b]
    ]
    stretches.sort(key=lambda s: (-abs(rates[s[0]] - rates[s[1]]), s[1], -s[0]))
    chosen, used = [], set()
    for a, b in stretches:
        if len(chosen) < 3 and used.isdisjoint(range(a, b)):
            chosen.append((a + 1, b, rates[a], rates[b]))
            used.update(range(a, b))
    return sorted(chosen)


# How each way out reads. The first five are the bowler's wickets.
WAYS_OUT = {
    "bowled": "b {bowler}", "caught": "c {fielder} b {bowler}", "lbw": "lbw b {bowler}",
    "stumped": "st {fielder} b {bowler}", "hit-wicket": "hit wicket b {bowler}",
    "run-out": "run out ({fielder})", "other": "out",
}
BOWLERS_WICKETS = list(WAYS_OUT)[:5]


def two_decimals(runs, balls):
    if not balls:
        return "–"
    return "{}.{:02}".format(*divmod(math.floor(Fraction(100 * runs, balls) + Fraction(1, 2)), 100))


def overs_bowled(balls):
    return "{}.{}".format(*divmod(sum(map(is_legal, balls)), 6))


def way_out(ball):
    if ball.how == "caught" and ball.fielder == ball.bowler:
        return f"c & b {ball.bowler}"
    return WAYS_OUT[ball.how or "other"].format(**ball._asdict()).removesuffix(" ()")


def batting_lines(balls):
    """Returns each batter's name, way out, and figures by their headings."""
    stays = []  # Each has a name, and the position of each delivery that it was in for.
    for at, ball in enumerate(balls):
        for name in [ball.striker, ball.non_striker]:
            going_on = [stay for who, stay in stays if who == name and balls[stay[-1]].dismissed != name]
            if going_on:
                going_on[0].append(at)
            else:
                stays.append((name, [at]))

    for name, stay in stays:
        faced = [balls[at].runs for at in stay if balls[at].striker == name and balls[at].call != "wide"]
        figures = {"R": sum(faced), "B": len(faced), "4s": faced.count(4), "6s": faced.count(6)}
        figures["SR"] = two_decimals(100 * sum(faced), len(faced))
        if balls[stay[-1]].dismissed == name:
            score = scores(balls)[stay[-1] + 1]
            yield name, way_out(balls[stay[-1]]), figures | {"Fall": f"{score.runs}/{score.wickets}"}
        else:
            yield name, "not out" if stay[-1] == len(balls) - 1 else "retired", figures


def charged(balls):
    return sum(ball.runs + (0 if is_legal(ball) else ball.extras) for ball in balls)


def bowling_lines(balls):
    """Returns each bowler's name, and figures by their headings."""
    maidens = [over for over in overs(balls) if overs_bowled(over) == "1.0" and charged(over) == 0]
    for name in dict.fromkeys(ball.bowler for ball in balls if ball.bowler):
        own = [ball for ball in balls if ball.bowler == name]
        yield name, {
            "O": overs_bowled(own),
            "M": sum({ball.bowler for ball in over} == {name} for over in maidens),
            "R": charged(own),
            "W": sum(ball.how in BOWLERS_WICKETS for ball in own),
            "Econ": two_decimals(6 * charged(own), sum(map(is_legal, own))),
        }
