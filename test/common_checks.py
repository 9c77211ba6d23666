"""The checks that several charts share."""
import math

import model
from model import TEAMS, batted
from reading import bounds, center, ends, groups, is_nearest_pixel, is_painted, shapes, tag

COLORS = ["#45b5f5", "#ffb627"]  # Each team has its color on every card.


def check_line(points, expected):
    assert len(points) == len(expected)
    for (x, y), (exact_x, exact_y) in zip(points, expected):
        assert is_nearest_pixel(x, exact_x) and is_nearest_pixel(y, exact_y)


def check_outlines(picture):
    """Every line, band and marker is one that a viewer paints. Only a bar, which has no outline, can be empty."""
    for shape in picture.iter():
        if shape.get("stroke"):
            assert is_painted(shape), f"a {tag(shape)} can't be seen"


def check_team_headings(picture, match):
    headings = [(text.text, text.get("fill")) for text in shapes(picture, "text") if text.text in TEAMS]
    assert headings == list(zip(TEAMS, COLORS))[:len(batted(match))]


def check_markers(picture, expected):
    """Each dismissal has a numbered marker inside the picture, and nothing that's drawn later covers it."""
    markers = groups(picture, "wicket")
    assert [marker[0].text for marker in markers] == expected
    for title, disc, number in markers:
        assert disc.get("r") >= 9 and number.get("fill") != disc.get("fill")
        assert number.text == title.text.split("/")[-1]
        assert math.dist(center(disc), (number.get("x"), number.get("y"))) < 5

    discs, numbers = {marker[1] for marker in markers}, {marker[2] for marker in markers}
    centers = []
    for element in picture.iter():
        if element in discs:
            x, y = center(element)
            assert 10 <= x <= picture.get("width") - 10
            assert 10 <= y <= picture.get("height") - 10
            assert all(math.dist((x, y), other) > 20 for other in centers)
            centers.append((x, y))
        elif centers and element not in numbers and tag(element) not in ("g", "title", "tspan"):
            left, top, right, bottom = bounds(element)
            assert not any(left - 10 < x < right + 10 and top - 10 < y < bottom + 10 for x, y in centers)


def marker_feet(picture, match, lift):
    """Returns the point that each marker's stem rises from. It's longer than `lift` only to clear a marker."""
    stems = [line for line in shapes(picture, "line") if line.get("stroke") in COLORS]
    centers = [center(marker[1]) for marker in groups(picture, "wicket")]
    assert [stem.get("stroke") for stem in stems] == [COLORS[innings] for innings, _, _ in model.falls(match)]
    assert [ends(stem)[1] for stem in stems] == centers
    for at, ((foot_x, foot_y), (x, y)) in enumerate(map(ends, stems)):
        assert x == foot_x and y <= foot_y - lift
        assert y == foot_y - lift or any(abs(x - other[0]) < 21 and other[1] - y == 21 for other in centers[:at])
    return [ends(stem)[0] for stem in stems]
