"""Checks the partnership chart, with and without --best-stands."""
import itertools
from fractions import Fraction

import model
from common_checks import COLORS, check_line, check_markers, check_outlines, check_team_headings
from model import batted, counted, total
from reading import bounds, box, center, draw, ends, groups, key_color, shapes, words


def longest_bar(match, limit):
    """Returns the runs of the biggest partnership, or of an innings' others if they add up to more."""
    stands = [model.best_stands(balls, limit) for balls in batted(match)]
    return max(1, *(total(spell) for best, others in stands for spell in [*best, sum(others, [])]))


def check_partnerships(picture, match, limit=None):
    """Each bar has its pair's names, runs and balls, and its parts are end to end at their sizes."""
    bars = iter(groups(picture, "partnership"))
    most = longest_bar(match, limit)
    check_team_headings(picture, match)
    for balls, color in zip(batted(match), COLORS):
        for spell in model.best_stands(balls, limit)[0]:
            bar, score = next(bars), model.scores(spell)[-1]
            names = [spell[0].striker, spell[0].non_striker]
            shares = [sum(ball.runs for ball in spell if ball.striker == name) for name in names]
            phrases = [f"{name} {runs}" for name, runs in zip(names, shares)]
            if score.extras:
                shares.append(score.extras)
                phrases.append(counted(score.extras, "extra"))
            assert bar[0].text == f"{names[0]} and {names[1]}: {counted(score.runs, 'run')}"
            assert words(bar) == [" · ".join(phrases), f"{score.runs}{'' if score.wickets else '*'}", f"({score.balls})"]

            # The line behind the bar is as long as the longest bar.
            (start, _), (end, _) = ends(shapes(bar, "line")[0])
            edges = [start + Fraction(runs * (end - start), most) for runs in itertools.accumulate([0] + shares)]
            check_line([box(rect)[::2] for rect in shapes(bar, "rect")], list(itertools.pairwise(edges)))
            assert all(box(left)[2] == box(right)[0] for left, right in itertools.pairwise(shapes(bar, "rect")))

            fills = [rect.get("fill") for rect in shapes(bar, "rect")]
            assert fills == [span.get("fill") for span in shapes(bar, "tspan")]
            assert fills[0] == color and len(set(fills)) == len(fills)
            assert fills[2:] == ([key_color(picture, "Extras")] if score.extras else [])
    assert next(bars, None) is None

    # Those lines are all as long as each other, so both innings are drawn to one scale.
    tracks = [ends(shapes(bar, "line")[0]) for bar in groups(picture, "partnership")]
    [length] = {end - start for (start, _), (end, _) in tracks}
    assert length > 0


def check_partnership_markers(picture, match):
    """Each marker stands just to the left of the bar of the partnership that it ended."""
    spells = [spell for balls in batted(match) for spell in model.partnerships(balls)]
    broken = [bar for bar, spell in zip(groups(picture, "partnership"), spells) if spell[-1].dismissed]
    for marker, bar in zip(groups(picture, "wicket"), broken):
        (x, y), (left, top, _, bottom) = center(marker[1]), box(shapes(bar, "rect")[0])
        assert left - 30 < x < left and top < y < bottom


def check_others(row, spells, most):
    """The others' bar has all their runs and balls, and their markers cover neither it nor its words."""
    [bar], score = groups(row, "others"), model.scores(sum(spells, []))[-1]
    label = counted(len(spells), "other partnership")
    assert bar[0].text == f"{label}: {counted(score.runs, 'run')}"
    assert words(bar) == [label, str(score.runs), f"({score.balls})"]

    [rect], ((start, _), (end, _)) = shapes(bar, "rect"), ends(shapes(bar, "line")[0])
    check_line([box(rect)[::2]], [(start, start + Fraction(score.runs * (end - start), most))])
    for marker in groups(row, "wicket"):
        left, _, right, bottom = bounds(marker[1])
        assert start + 0.5 * 13 * len(label) < left and right < end and bottom < rect.get("y")


def check_best_stands(match, limit):
    """Each innings has a row for each of its best and one for any others, each with just its own markers."""
    picture = draw(match, "--chart", "partnerships", "--best-stands", str(limit))
    check_partnerships(picture, match, limit)
    check_outlines(picture)
    rows = (row for row in picture.iter() if len(row) and row[0].get("class") in ("partnership", "others"))
    labels = []
    for balls in batted(match):
        fallen = dict(zip((id(ball) for ball in balls if ball.dismissed), model.wicket_labels(balls)))
        best, others = model.best_stands(balls, limit)
        runs, above = 0, 0
        for spells in [[spell] for spell in best] + ([others] if others else []):
            row, own = next(rows), [fallen[id(spell[-1])] for spell in spells if spell[-1].dismissed]
            assert [marker[0].text for marker in groups(row, "wicket")] == own
            if spells is others:
                check_others(row, others, longest_bar(match, limit))
            assert all(above < bounds(shape)[1] for shape in shapes(row, "text") + shapes(row, "circle"))
            labels, above = labels + own, box(shapes(row, "rect")[0])[3]
            runs += int(words(row[0])[1].rstrip("*"))
        assert runs == total(balls)
    assert next(rows, None) is None
    assert sorted(labels) == sorted(model.all_wicket_labels(match))
    check_markers(picture, labels)


def check(match, limits):
    picture = draw(match, "--chart", "partnerships")
    check_partnerships(picture, match)
    check_markers(picture, model.all_wicket_labels(match))
    check_partnership_markers(picture, match)
    check_outlines(picture)
    for limit in limits:
        check_best_stands(match, limit)
