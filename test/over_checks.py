"""Checks the chart of runs per over."""
import itertools
import math

import model
from common_checks import COLORS, check_markers, check_outlines, check_team_headings, marker_feet
from model import batted, counted, total
from reading import box, draw, grids, groups, is_nearest_pixel, key_color, shapes, words


def is_middle_of_over(x, grid, over, match):
    return x == math.floor(grid.x(2 * over + 1, 2 * match.overs))


def check_overs(picture, match):
    """Each bar stands over its number, with the runs off the bat and then the extras, at their heights."""
    plots, bars = grids(picture), iter(groups(picture, "over"))
    assert len(plots) == len(batted(match)) and len({(grid.most, grid.bottom - grid.top) for grid in plots}) == 1
    check_team_headings(picture, match)
    for grid, balls, color in zip(plots, batted(match), COLORS):
        assert grid.numbers
        assert all(is_middle_of_over(x, grid, over - 1, match) for over, x in grid.numbers.items())
        for over, deliveries in enumerate(model.overs(balls)):
            bar, score = next(bars), model.scores(deliveries)[-1]
            assert bar[0].text == f"Over {over + 1}: {counted(score.runs, 'run')}"
            is_narrow = bar[1].get("width") < 8 * len(str(score.runs))
            assert words(bar) == [str(score.runs)] or (is_narrow and not words(bar))

            parts = [(0, score.runs - score.extras, color)]
            if score.extras:
                parts.append((score.runs - score.extras, score.runs, key_color(picture, "Extras")))
            assert len(shapes(bar, "rect")) == len(parts)
            for rect, (low, high, fill) in zip(shapes(bar, "rect"), parts):
                left, top, right, bottom = box(rect)
                assert right > left and is_middle_of_over((left + right) // 2, grid, over, match)
                assert is_nearest_pixel(bottom, grid.y(low)) and is_nearest_pixel(top, grid.y(high))
                assert rect.get("fill") == fill
            assert all(box(lower)[1] == box(upper)[3] for lower, upper in itertools.pairwise(shapes(bar, "rect")))
    assert next(bars, None) is None

    # The scale isn't so small that every bar is flat.
    heights = [rect.get("height") for bar in groups(picture, "over") for rect in shapes(bar, "rect")]
    assert max(heights) > 0 or total(match.first + match.chase) == 0


def check_over_markers(picture, match):
    """Each marker stands on the bar of the over in which it fell, or just above that bar's number."""
    plots, bars = grids(picture), groups(picture, "over")
    first_bars = [0, len(model.overs(match.first))]
    for (x, y), (innings, over, _) in zip(marker_feet(picture, match, 12), model.falls(match)):
        bar = bars[first_bars[innings] + over]
        assert is_middle_of_over(x, plots[innings], over, match)
        assert y == min(rect.get("y") for rect in shapes(bar, "rect")) - (16 if words(bar) else 0)


def check(match):
    picture = draw(match, "--chart", "overs")
    check_overs(picture, match)
    check_markers(picture, model.all_wicket_labels(match))
    check_over_markers(picture, match)
    check_outlines(picture)
