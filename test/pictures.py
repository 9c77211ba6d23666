#!/usr/bin/env python3
"""Plays random matches, and checks what the built program draws against a plain model of the spec."""
import itertools
import math
import random
import re
from fractions import Fraction

import model
from matches import all_matches, with_bowlers
from model import TEAMS, batted, counted, total
from reading import (
    bounds, box, center, draw, ends, grids, groups, is_nearest_pixel, is_painted, key_color, printed, shapes,
    tag, words,
)

COLORS = ["#45b5f5", "#ffb627"]  # Each team has its color on every card.


def check_overs(picture, match):
    """Each bar stands over its number, with the runs off the bat and then the extras, at their heights."""
    plots, bars = grids(picture), iter(groups(picture, "over"))
    assert len(plots) == len(batted(match)) and len({(grid.most, grid.bottom - grid.top) for grid in plots}) == 1
    check_team_headings(picture, match)
    for grid, balls, color in zip(plots, batted(match), COLORS):
        assert grid.numbers
        assert all(is_middle_of_over(x, grid, over - 1, match) for over, x in grid.numbers.items())
        for over, deliveries in enumerate(model.overs(balls)):
            bar, score = next(bars), model.scores(deliveries)[-1]
            assert bar[0].text == f"Over {over + 1}: {counted(score.runs, 'run')}"
            is_narrow = bar[1].get("width") < 8 * len(str(score.runs))
            assert words(bar) == [str(score.runs)] or (is_narrow and not words(bar))

            parts = [(0, score.runs - score.extras, color)]
            if score.extras:
                parts.append((score.runs - score.extras, score.runs, key_color(picture, "Extras")))
            assert len(shapes(bar, "rect")) == len(parts)
            for rect, (low, high, fill) in zip(shapes(bar, "rect"), parts):
                left, top, right, bottom = box(rect)
                assert right > left and is_middle_of_over((left + right) // 2, grid, over, match)
                assert is_nearest_pixel(bottom, grid.y(low)) and is_nearest_pixel(top, grid.y(high))
                assert rect.get("fill") == fill
            assert all(box(lower)[1] == box(upper)[3] for lower, upper in itertools.pairwise(shapes(bar, "rect")))
    assert next(bars, None) is None

    # The scale isn't so small that every bar is flat.
    heights = [rect.get("height") for bar in groups(picture, "over") for rect in shapes(bar, "rect")]
    assert max(heights) > 0 or total(match.first + match.chase) == 0


def is_middle_of_over(x, grid, over, match):
    return x == math.floor(grid.x(2 * over + 1, 2 * match.overs))


def check_team_headings(picture, match):
    headings = [(text.text, text.get("fill")) for text in shapes(picture, "text") if text.text in TEAMS]
    assert headings == list(zip(TEAMS, COLORS))[:len(batted(match))]


def longest_bar(match, limit):
    """Returns the runs of the biggest partnership, or of an innings' others if they add up to more."""
    stands = [model.best_stands(balls, limit) for balls in batted(match)]
    return max(1, *(total(spell) for best, others in stands for spell in [*best, sum(others, [])]))


def check_partnerships(picture, match, limit=None):
    """Each bar has its pair's names, runs and balls, and its parts are end to end at their sizes."""
    bars = iter(groups(picture, "partnership"))
    most = longest_bar(match, limit)
    check_team_headings(picture, match)
    for balls, color in zip(batted(match), COLORS):
        for spell in model.best_stands(balls, limit)[0]:
            bar, score = next(bars), model.scores(spell)[-1]
            names = [spell[0].striker, spell[0].non_striker]
            shares = [sum(ball.runs for ball in spell if ball.striker == name) for name in names]
            phrases = [f"{name} {runs}" for name, runs in zip(names, shares)]
            if score.extras:
                shares.append(score.extras)
                phrases.append(counted(score.extras, "extra"))
            assert bar[0].text == f"{names[0]} and {names[1]}: {counted(score.runs, 'run')}"
            assert words(bar) == [" · ".join(phrases), f"{score.runs}{'' if score.wickets else '*'}", f"({score.balls})"]

            # The line behind the bar is as long as the longest bar.
            (start, _), (end, _) = ends(shapes(bar, "line")[0])
            edges = [start + Fraction(runs * (end - start), most) for runs in itertools.accumulate([0] + shares)]
            check_line([box(rect)[::2] for rect in shapes(bar, "rect")], list(itertools.pairwise(edges)))
            assert all(box(left)[2] == box(right)[0] for left, right in itertools.pairwise(shapes(bar, "rect")))

            fills = [rect.get("fill") for rect in shapes(bar, "rect")]
            assert fills == [span.get("fill") for span in shapes(bar, "tspan")]
            assert fills[0] == color and len(set(fills)) == len(fills)
            assert fills[2:] == ([key_color(picture, "Extras")] if score.extras else [])
    assert next(bars, None) is None

    # Those lines are all as long as each other, so both innings are drawn to one scale.
    tracks = [ends(shapes(bar, "line")[0]) for bar in groups(picture, "partnership")]
    [length] = {end - start for (start, _), (end, _) in tracks}
    assert length > 0


def check_markers(picture, expected):
    """Each dismissal has a numbered marker inside the picture, and nothing that's drawn later covers it."""
    markers = groups(picture, "wicket")
    assert [marker[0].text for marker in markers] == expected
    for title, disc, number in markers:
        assert disc.get("r") >= 9 and number.get("fill") != disc.get("fill")
        assert number.text == title.text.split("/")[-1]
        assert math.dist(center(disc), (number.get("x"), number.get("y"))) < 5

    discs, numbers = {marker[1] for marker in markers}, {marker[2] for marker in markers}
    centers = []
    for element in picture.iter():
        if element in discs:
            x, y = center(element)
            assert 10 <= x <= picture.get("width") - 10
            assert 10 <= y <= picture.get("height") - 10
            assert all(math.dist((x, y), other) > 20 for other in centers)
            centers.append((x, y))
        elif centers and element not in numbers and tag(element) not in ("g", "title", "tspan"):
            left, top, right, bottom = bounds(element)
            assert not any(left - 10 < x < right + 10 and top - 10 < y < bottom + 10 for x, y in centers)


def marker_feet(picture, match, lift):
    """Returns the point that each marker's stem rises from. It's longer than `lift` only to clear a marker."""
    stems = [line for line in shapes(picture, "line") if line.get("stroke") in COLORS]
    centers = [center(marker[1]) for marker in groups(picture, "wicket")]
    assert [stem.get("stroke") for stem in stems] == [COLORS[innings] for innings, _, _ in model.falls(match)]
    assert [ends(stem)[1] for stem in stems] == centers
    for at, ((foot_x, foot_y), (x, y)) in enumerate(map(ends, stems)):
        assert x == foot_x and y <= foot_y - lift
        assert y == foot_y - lift or any(abs(x - other[0]) < 21 and other[1] - y == 21 for other in centers[:at])
    return [ends(stem)[0] for stem in stems]


def check_chase_markers(picture, match):
    """Each marker stands at its team's score as the wicket fell, and has that team's color."""
    grid, falls = grids(picture)[0], model.falls(match)
    expected = [(grid.x(score.balls, 6 * match.overs), grid.y(score.runs)) for _, _, score in falls]
    check_line(marker_feet(picture, match, 0), expected)
    assert [marker[1].get("fill") for marker in groups(picture, "wicket")] == [COLORS[fall[0]] for fall in falls]


def check_over_markers(picture, match):
    """Each marker stands on the bar of the over in which it fell, or just above that bar's number."""
    plots, bars = grids(picture), groups(picture, "over")
    first_bars = [0, len(model.overs(match.first))]
    for (x, y), (innings, over, _) in zip(marker_feet(picture, match, 12), model.falls(match)):
        bar = bars[first_bars[innings] + over]
        assert is_middle_of_over(x, plots[innings], over, match)
        assert y == min(rect.get("y") for rect in shapes(bar, "rect")) - (16 if words(bar) else 0)


def check_partnership_markers(picture, match):
    """Each marker stands just to the left of the bar of the partnership that it ended."""
    spells = [spell for balls in batted(match) for spell in model.partnerships(balls)]
    broken = [bar for bar, spell in zip(groups(picture, "partnership"), spells) if spell[-1].dismissed]
    for marker, bar in zip(groups(picture, "wicket"), broken):
        (x, y), (left, top, _, bottom) = center(marker[1]), box(shapes(bar, "rect")[0])
        assert left - 30 < x < left and top < y < bottom


def check_others(row, spells, most):
    """The others' bar has all their runs and balls, and their markers cover neither it nor its words."""
    [bar], score = groups(row, "others"), model.scores(sum(spells, []))[-1]
    label = counted(len(spells), "other partnership")
    assert bar[0].text == f"{label}: {counted(score.runs, 'run')}"
    assert words(bar) == [label, str(score.runs), f"({score.balls})"]

    [rect], ((start, _), (end, _)) = shapes(bar, "rect"), ends(shapes(bar, "line")[0])
    check_line([box(rect)[::2]], [(start, start + Fraction(score.runs * (end - start), most))])
    for marker in groups(row, "wicket"):
        left, _, right, bottom = bounds(marker[1])
        assert start + 0.5 * 13 * len(label) < left and right < end and bottom < rect.get("y")


def check_best_stands(match, limit):
    """Each innings has a row for each of its best and one for any others, each with just its own markers."""
    picture = draw(match, "--chart", "partnerships", "--best-stands", str(limit))
    check_partnerships(picture, match, limit)
    check_outlines(picture)
    rows = (row for row in picture.iter() if len(row) and row[0].get("class") in ("partnership", "others"))
    labels = []
    for balls in batted(match):
        fallen = dict(zip((id(ball) for ball in balls if ball.dismissed), model.wicket_labels(balls)))
        best, others = model.best_stands(balls, limit)
        runs, above = 0, 0
        for spells in [[spell] for spell in best] + ([others] if others else []):
            row, own = next(rows), [fallen[id(spell[-1])] for spell in spells if spell[-1].dismissed]
            assert [marker[0].text for marker in groups(row, "wicket")] == own
            if spells is others:
                check_others(row, others, longest_bar(match, limit))
            assert all(above < bounds(shape)[1] for shape in shapes(row, "text") + shapes(row, "circle"))
            labels, above = labels + own, box(shapes(row, "rect")[0])[3]
            runs += int(words(row[0])[1].rstrip("*"))
        assert runs == total(balls)
    assert next(rows, None) is None
    assert sorted(labels) == sorted(model.wicket_labels(match.first) + model.wicket_labels(match.chase))
    check_markers(picture, labels)


def check_best_stands_change_nothing_else(match, limit):
    charts = ["score", "chase", "overs", "scorecard"]
    if all(len(model.partnerships(balls)) <= limit for balls in batted(match)):
        charts.append("partnerships")
    options = [word for chart in charts for word in ["--chart", chart]]
    assert printed(match, *options, "--best-stands", str(limit)) == printed(match, *options)


def check_line(points, expected):
    assert len(points) == len(expected)
    for (x, y), (exact_x, exact_y) in zip(points, expected):
        assert is_nearest_pixel(x, exact_x) and is_nearest_pixel(y, exact_y)


def check_score_lines(picture, match):
    """Each team's line goes through its score after every delivery, and the target is in its place."""
    grid = grids(picture)[0]
    assert 0 in grid.numbers and len(grid.numbers) >= 2
    assert all(is_nearest_pixel(x, grid.x(over, match.overs)) for over, x in grid.numbers.items())

    lines = groups(picture, "score")
    assert len(lines) == len(batted(match))
    for (title, line, dot), balls, team, color in zip(lines, batted(match), TEAMS, COLORS):
        scores = model.scores(balls)
        check_line(line.get("points"), [(grid.x(s.balls, 6 * match.overs), grid.y(s.runs)) for s in scores])
        assert center(dot) == line.get("points")[-1]
        assert title.text == f"{team}: {scores[-1].runs}/{scores[-1].wickets}"
        assert line.get("stroke") == key_color(picture, team) == color

    targets = [total(match.first) + 1] if match.chase or model.has_ended(match, match.first) else []
    assert [text for text in words(picture) if text.startswith("Target")] == [f"Target {runs}" for runs in targets]
    dashes = [end for line in shapes(picture, "line") if line.get("stroke-dasharray") for end in ends(line)]
    check_line(dashes, [(x, grid.y(runs)) for runs in targets for x in [grid.left, grid.right]])


def check_rate_line(picture, match):
    """The line goes through the rate after each ball, and breaks while the chase is out of reach."""
    rates = model.required_rates(match)
    pieces = [list(balls) for is_known, balls in itertools.groupby(range(6 * match.overs), rates.__contains__) if is_known]
    others = [shape for group in groups(picture, "score") + groups(picture, "wicket") for shape in group]
    lines = [shape for shape in picture.iter() if tag(shape) in ("polyline", "circle") and shape not in others]
    assert len(lines) == len(pieces)

    plots = grids(picture)
    assert len(plots) == (2 if rates else 1)
    for line, piece in zip(lines, pieces):
        expected = [(plots[0].x(ball, 6 * match.overs), plots[1].y(Fraction(rates[ball], 100))) for ball in piece]
        check_line([center(line)] if len(piece) == 1 else line.get("points"), expected)


def check_turning_points(picture, match):
    """Each one's band covers just its balls, and has the letter of a caption that's true of them."""
    plots, scores = grids(picture), model.scores_by_ball(match.chase)
    bands, picks = groups(picture, "turning-point"), model.turning_points(match)
    assert len(bands) == len(picks)

    captions, band_edge, badge_edge = [], 0, 0
    for (title, band, badge, label), letter, (first, last, before, after) in zip(bands, "ABC", picks):
        left, top, right, bottom = bounds(band)
        assert band.get("points") == [(left, top), (right, top), (right, bottom), (left, bottom)]
        assert is_nearest_pixel(left, plots[0].x(first - 1, 6 * match.overs))
        assert is_nearest_pixel(right, plots[0].x(last, 6 * match.overs))
        assert top <= plots[0].top and bottom >= plots[1].bottom
        assert left >= band_edge and box(badge)[0] > badge_edge
        band_edge, badge_edge = right, box(badge)[2]

        # A letter may have moved aside for the other two.
        assert abs(label.get("x") - (left + right) / 2) <= 2 * 24 + 1
        favored = 0 if after > before else 1
        assert label.text == letter and band.get("fill") == badge.get("fill") == COLORS[favored]

        names = [f"{(ball - 1) // 6}.{(ball - 1) % 6 + 1}" for ball in [first, last]]
        when = f"Ball {names[0]}" if first == last else f"Overs {names[0]} to {names[1]}"
        assert title.text == when

        wickets = scores[last].wickets - scores[first - 1].wickets
        captions += [
            letter,
            when,
            f"{(after - before) / 100:+.2f}".replace("-", "−"),
            f"Required rate {['rose', 'fell'][favored]} from {before / 100:.2f} to {after / 100:.2f}",
            counted(scores[last].runs - scores[first - 1].runs, "run")
            + (f" and {counted(wickets, 'wicket')}" if wickets else "")
            + f" from {counted(last - first + 1, 'ball')}",
            f"Swing to {TEAMS[favored]}",
        ]

    below = [text.text for text in shapes(picture, "text") if text.get("y") > plots[-1].bottom + 54]
    assert below == (captions or (["No turning points"] if match.chase else []))


def check_scoreboard(picture, match):
    expected = [model.headline(match)]
    for team, balls in zip(TEAMS, batted(match)):
        score = model.scores(balls)[-1]
        bowled = f"{score.balls // 6}.{score.balls % 6}".removesuffix(".0")
        details = f"{bowled} of {counted(match.overs, 'over')} · {counted(score.extras, 'extra')}"
        expected += [team, details, f"{score.runs}/{score.wickets}"]
    assert words(picture) == expected
    assert picture[0].text == model.headline(match)
    assert [text.get("fill") for text in shapes(picture, "text")[3::3]] == COLORS[:len(batted(match))]


def scorecard_rows(picture):
    """Returns each row's group, its words, and its figures by the headings that they stand under."""
    rows = []
    for row in picture.iter():
        cells = [cell for cell in row if tag(cell) == "text"]
        figures = {cell.get("x"): cell.text for cell in cells if cell.get("text-anchor") == "end"}
        if row.get("class") == "headings":
            headings = figures
        elif row.get("class") in ("batter", "extras", "total", "bowler"):
            phrases = [cell.text for cell in cells if cell.get("text-anchor") == "start"]
            rows.append((row, phrases, {headings[x]: figure for x, figure in figures.items()}))
    return rows


def check_scorecard(picture, match):
    """Each innings has its batters, its extras, its total and then its bowlers, with the model's figures."""
    expected = []
    for balls in batted(match):
        score, calls = model.scores(balls)[-1], ["bye", "leg-bye", "wide", "no-ball", "penalty"]
        extras = " · ".join(counted(sum(ball.extras for ball in balls if ball.call == call), call) for call in calls)
        expected += [([name, way_out], figures) for name, way_out, figures in model.batting_lines(balls)]
        expected.append((["Extras", extras.replace("penaltys", "penalties")], {"R": score.extras}))
        expected.append((["Total", f"{model.overs_bowled(balls)} overs"], {"R": f"{score.runs}/{score.wickets}"}))
        expected += [([name], figures) for name, figures in model.bowling_lines(balls)]

    rows = scorecard_rows(picture)
    assert [row[1:] for row in rows] == [(phrases, {k: str(v) for k, v in figures.items()}) for phrases, figures in expected]
    check_team_headings(picture, match)

    # Each dismissal's marker is on its batter's line.
    labels = [f"{phrases[0]} out, {figures['Fall']}" for _, phrases, figures in rows if "Fall" in figures]
    assert sorted(labels) == sorted(model.wicket_labels(match.first) + model.wicket_labels(match.chase))
    check_markers(picture, labels)
    for row, _, figures in rows:
        heights = [center(marker[1])[1] - shapes(row, "text")[0].get("y") for marker in groups(row, "wicket")]
        assert heights == ([-5] if "Fall" in figures else [])


def check_figures_are_clear(picture):
    """Rows and figures keep apart, and however far a name runs, it's painted out before the figures are drawn."""
    above = 0
    for row, _, _ in scorecard_rows(picture):
        figures = [cell for cell in row if cell.get("text-anchor") == "end"]
        lefts = [cell.get("x") - 0.6 * cell.get("font-size") * len(cell.text) for cell in figures]
        assert all(cell.get("x") < left for cell, left in zip(figures, lefts[1:]))
        _, top, _, bottom = bounds(figures[0])
        assert above < top and bottom < picture.get("height")
        above = bottom
        if row.get("class") in ("batter", "bowler"):
            cover = row[list(row).index(figures[0]) - 1]
            left, high, right, low = box(cover)
            assert left < lefts[0] and high <= top and right >= figures[-1].get("x") and low >= bottom
            assert cover.get("fill") == shapes(picture, "rect")[1].get("fill")  # This is the card's color.
            assert all(cell in figures or tag(cell) == "g" for cell in row[list(row).index(cover) + 1:])


def check_scorecards(match, rng):
    """The scorecard is right with or without bowlers, and they make no difference to the other charts."""
    bowled = with_bowlers(match, rng)
    for version in [match, bowled]:
        picture = draw(version, "--chart", "scorecard")
        check_scorecard(picture, version)
        check_figures_are_clear(picture)
        check_outlines(picture)
    assert printed(bowled) == printed(match)


def check_all_out_changes_nothing_else(match):
    """It changes just the headline and the chase chart, and nothing at all once the innings is over."""
    plain = match._replace(all_out=False)
    options = ["--chart", "overs", "--chart", "partnerships", "--chart", "scorecard"]
    assert printed(match, *options).split(b"</title>", 1)[1] == printed(plain, *options).split(b"</title>", 1)[1]
    if model.has_ended(plain, batted(plain)[-1]) or total(plain.chase) > total(plain.first):
        assert printed(match) == printed(plain)


def check_outlines(picture):
    """Every line, band and marker is one that a viewer paints. Only a bar, which has no outline, can be empty."""
    for shape in picture.iter():
        if shape.get("stroke"):
            assert is_painted(shape), f"a {tag(shape)} can't be seen"


def check_match(match):
    first, chase = match.first, match.chase
    check_scoreboard(draw(match, "--chart", "score"), match)
    pictures = {chart: draw(match, "--chart", chart) for chart in ["overs", "partnerships", "chase"]}
    check_overs(pictures["overs"], match)
    check_partnerships(pictures["partnerships"], match)
    labels = model.wicket_labels(first) + model.wicket_labels(chase)
    for picture in pictures.values():
        check_markers(picture, labels)
        check_outlines(picture)
    check_markers(draw(match), 3 * labels)  # This is the whole screen.
    check_chase_markers(pictures["chase"], match)
    check_over_markers(pictures["overs"], match)
    check_partnership_markers(pictures["partnerships"], match)
    check_score_lines(pictures["chase"], match)
    check_rate_line(pictures["chase"], match)
    check_turning_points(pictures["chase"], match)


matches = all_matches()
for name, match in matches.items():
    try:
        check_match(match)
        check_scorecards(match, random.Random(name))
        if match.all_out:
            check_all_out_changes_nothing_else(match)
        for limit in [1, random.Random(name).randint(2, 10)]:
            check_best_stands(match, limit)
            check_best_stands_change_nothing_else(match, limit)
    except Exception as failure:
        raise AssertionError(f"in the match with {name}") from failure

# The matches have to reach every kind of headline.
for kind in ["batting first", "set a target", "need", "won by .* run", "won by .* wicket", "tied"]:
    assert any(re.search(kind, model.headline(match)) for match in matches.values()), kind

for kind in ["set a target", "won by .* run", "won by .* wicket", "tied"]:
    assert any(match.all_out and re.search(kind, model.headline(match)) for match in matches.values()), kind
