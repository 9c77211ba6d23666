"""Checks the chase chart: its lines, its turning points and its markers."""
import itertools
from fractions import Fraction

import model
from common_checks import COLORS, check_line, check_markers, check_outlines, marker_feet
from model import TEAMS, batted, counted, total
from reading import bounds, box, center, draw, ends, grids, groups, is_nearest_pixel, key_color, shapes, tag, words


def check_score_lines(picture, match):
    """Each team's line goes through its score after every delivery, and the target is in its place."""
    grid = grids(picture)[0]
    assert 0 in grid.numbers and len(grid.numbers) >= 2
    assert all(is_nearest_pixel(x, grid.x(over, match.overs)) for over, x in grid.numbers.items())

    lines = groups(picture, "score")
    assert len(lines) == len(batted(match))
    for (title, line, dot), balls, team, color in zip(lines, batted(match), TEAMS, COLORS):
        scores = model.scores(balls)
        check_line(line.get("points"), [(grid.x(s.balls, 6 * match.overs), grid.y(s.runs)) for s in scores])
        assert center(dot) == line.get("points")[-1]
        assert title.text == f"{team}: {scores[-1].runs}/{scores[-1].wickets}"
        assert line.get("stroke") == key_color(picture, team) == color

    targets = [total(match.first) + 1] if match.chase or model.has_ended(match, match.first) else []
    assert [text for text in words(picture) if text.startswith("Target")] == [f"Target {runs}" for runs in targets]
    dashes = [end for line in shapes(picture, "line") if line.get("stroke-dasharray") for end in ends(line)]
    check_line(dashes, [(x, grid.y(runs)) for runs in targets for x in [grid.left, grid.right]])


def check_rate_line(picture, match):
    """The line goes through the rate after each ball, and breaks while the chase is out of reach."""
    rates = model.required_rates(match)
    pieces = [list(balls) for is_known, balls in itertools.groupby(range(6 * match.overs), rates.__contains__) if is_known]
    others = [shape for group in groups(picture, "score") + groups(picture, "wicket") for shape in group]
    lines = [shape for shape in picture.iter() if tag(shape) in ("polyline", "circle") and shape not in others]
    assert len(lines) == len(pieces)

    plots = grids(picture)
    assert len(plots) == (2 if rates else 1)
    for line, piece in zip(lines, pieces):
        expected = [(plots[0].x(ball, 6 * match.overs), plots[1].y(Fraction(rates[ball], 100))) for ball in piece]
        check_line([center(line)] if len(piece) == 1 else line.get("points"), expected)


def check_turning_points(picture, match):
    """Each one's band covers just its balls, and has the letter of a caption that's true of them."""
    plots, scores = grids(picture), model.scores_by_ball(match.chase)
    bands, picks = groups(picture, "turning-point"), model.turning_points(match)
    assert len(bands) == len(picks)

    captions, band_edge, badge_edge = [], 0, 0
    for (title, band, badge, label), letter, (first, last, before, after) in zip(bands, "ABC", picks):
        left, top, right, bottom = bounds(band)
        assert band.get("points") == [(left, top), (right, top), (right, bottom), (left, bottom)]
        assert is_nearest_pixel(left, plots[0].x(first - 1, 6 * match.overs))
        assert is_nearest_pixel(right, plots[0].x(last, 6 * match.overs))
        assert top <= plots[0].top and bottom >= plots[1].bottom
        assert left >= band_edge and box(badge)[0] > badge_edge
        band_edge, badge_edge = right, box(badge)[2]

        # A letter may have moved aside for the other two.
        assert abs(label.get("x") - (left + right) / 2) <= 2 * 24 + 1
        favored = 0 if after > before else 1
        assert label.text == letter and band.get("fill") == badge.get("fill") == COLORS[favored]

        names = [f"{(ball - 1) // 6}.{(ball - 1) % 6 + 1}" for ball in [first, last]]
        when = f"Ball {names[0]}" if first == last else f"Overs {names[0]} to {names[1]}"
        assert title.text == when

        wickets = scores[last].wickets - scores[first - 1].wickets
        captions += [
            letter,
            when,
            f"{(after - before) / 100:+.2f}".replace("-", "−"),
            f"Required rate {['rose', 'fell'][favored]} from {before / 100:.2f} to {after / 100:.2f}",
            counted(scores[last].runs - scores[first - 1].runs, "run")
            + (f" and {counted(wickets, 'wicket')}" if wickets else "")
            + f" from {counted(last - first + 1, 'ball')}",
            f"Swing to {TEAMS[favored]}",
        ]

    below = [text.text for text in shapes(picture, "text") if text.get("y") > plots[-1].bottom + 54]
    assert below == (captions or (["No turning points"] if match.chase else []))


def check_chase_markers(picture, match):
    """Each marker stands at its team's score as the wicket fell, and has that team's color."""
    grid, falls = grids(picture)[0], model.falls(match)
    expected = [(grid.x(score.balls, 6 * match.overs), grid.y(score.runs)) for _, _, score in falls]
    check_line(marker_feet(picture, match, 0), expected)
    assert [marker[1].get("fill") for marker in groups(picture, "wicket")] == [COLORS[fall[0]] for fall in falls]


def check(match):
    picture = draw(match, "--chart", "chase")
    check_score_lines(picture, match)
    check_rate_line(picture, match)
    check_turning_points(picture, match)
    check_markers(picture, model.all_wicket_labels(match))
    check_chase_markers(picture, match)
    check_outlines(picture)
