"""Checks the whole screen, and that an option or a column changes only the charts that it should."""
import model
from common_checks import check_markers
from model import batted, total
from reading import draw, printed


def check_best_stands_change_nothing_else(match, limit):
    charts = ["score", "chase", "overs", "scorecard"]
    if all(len(model.partnerships(balls)) <= limit for balls in batted(match)):
        charts.append("partnerships")
    options = [word for chart in charts for word in ["--chart", chart]]
    assert printed(match, *options, "--best-stands", str(limit)) == printed(match, *options)


def check_all_out_changes_nothing_else(match):
    """It changes just the headline and the chase chart, and nothing at all once the innings is over."""
    plain = match._replace(all_out=False)
    options = ["--chart", "overs", "--chart", "partnerships", "--chart", "scorecard"]
    assert printed(match, *options).split(b"</title>", 1)[1] == printed(plain, *options).split(b"</title>", 1)[1]
    if model.has_ended(plain, batted(plain)[-1]) or total(plain.chase) > total(plain.first):
        assert printed(match) == printed(plain)


def check(match, bowled, limits):
    """`bowled` is the same match with bowlers, who make no difference to the usual charts."""
    check_markers(draw(match), 3 * model.all_wicket_labels(match))  # Three charts have markers.
    assert printed(bowled) == printed(match)
    for limit in limits:
        check_best_stands_change_nothing_else(match, limit)
    if match.all_out:
        check_all_out_changes_nothing_else(match)
