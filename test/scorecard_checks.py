"""Checks the scorecard."""
import model
from common_checks import check_markers, check_outlines, check_team_headings
from model import batted, counted
from reading import bounds, box, center, draw, groups, shapes, tag


def scorecard_rows(picture):
    """Returns each row's group, its words, and its figures by the headings that they stand under."""
    rows = []
    for row in picture.iter():
        cells = [cell for cell in row if tag(cell) == "text"]
        figures = {cell.get("x"): cell.text for cell in cells if cell.get("text-anchor") == "end"}
        if row.get("class") == "headings":
            headings = figures
        elif row.get("class") in ("batter", "extras", "total", "bowler"):
            phrases = [cell.text for cell in cells if cell.get("text-anchor") == "start"]
            rows.append((row, phrases, {headings[x]: figure for x, figure in figures.items()}))
    return rows


def check_scorecard(picture, match):
    """Each innings has its batters, its extras, its total and then its bowlers, with the model's figures."""
    expected = []
    for balls in batted(match):
        score, calls = model.scores(balls)[-1], ["bye", "leg-bye", "wide", "no-ball", "penalty"]
        extras = " · ".join(counted(sum(ball.extras for ball in balls if ball.call == call), call) for call in calls)
        expected += [([name, way_out], figures) for name, way_out, figures in model.batting_lines(balls)]
        expected.append((["Extras", extras.replace("penaltys", "penalties")], {"R": score.extras}))
        expected.append((["Total", f"{model.overs_bowled(balls)} overs"], {"R": f"{score.runs}/{score.wickets}"}))
        expected += [([name], figures) for name, figures in model.bowling_lines(balls)]

    rows = scorecard_rows(picture)
    assert [row[1:] for row in rows] == [(phrases, {k: str(v) for k, v in figures.items()}) for phrases, figures in expected]
    check_team_headings(picture, match)

    # Each dismissal's marker is on its batter's line.
    labels = [f"{phrases[0]} out, {figures['Fall']}" for _, phrases, figures in rows if "Fall" in figures]
    assert sorted(labels) == sorted(model.all_wicket_labels(match))
    check_markers(picture, labels)
    for row, _, figures in rows:
        heights = [center(marker[1])[1] - shapes(row, "text")[0].get("y") for marker in groups(row, "wicket")]
        assert heights == ([-5] if "Fall" in figures else [])


def check_figures_are_clear(picture):
    """Rows and figures keep apart, and however far a name runs, it's painted out before the figures are drawn."""
    above = 0
    for row, _, _ in scorecard_rows(picture):
        figures = [cell for cell in row if cell.get("text-anchor") == "end"]
        lefts = [cell.get("x") - 0.6 * cell.get("font-size") * len(cell.text) for cell in figures]
        assert all(cell.get("x") < left for cell, left in zip(figures, lefts[1:]))
        _, top, _, bottom = bounds(figures[0])
        assert above < top and bottom < picture.get("height")
        above = bottom
        if row.get("class") in ("batter", "bowler"):
            cover = row[list(row).index(figures[0]) - 1]
            left, high, right, low = box(cover)
            assert left < lefts[0] and high <= top and right >= figures[-1].get("x") and low >= bottom
            assert cover.get("fill") == shapes(picture, "rect")[1].get("fill")  # This is the card's color.
            assert all(cell in figures or tag(cell) == "g" for cell in row[list(row).index(cover) + 1:])


def check(match):
    picture = draw(match, "--chart", "scorecard")
    check_scorecard(picture, match)
    check_figures_are_clear(picture)
    check_outlines(picture)
