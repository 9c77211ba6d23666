"""Checks the headline and each team's score."""
import model
from common_checks import COLORS
from model import TEAMS, batted, counted
from reading import draw, shapes, words


def check(match):
    picture = draw(match, "--chart", "score")
    expected = [model.headline(match)]
    for team, balls in zip(TEAMS, batted(match)):
        score = model.scores(balls)[-1]
        bowled = f"{score.balls // 6}.{score.balls % 6}".removesuffix(".0")
        details = f"{bowled} of {counted(match.overs, 'over')} · {counted(score.extras, 'extra')}"
        expected += [team, details, f"{score.runs}/{score.wickets}"]
    assert words(picture) == expected
    assert picture[0].text == model.headline(match)
    assert [text.get("fill") for text in shapes(picture, "text")[3::3]] == COLORS[:len(batted(match))]
