"""Runs the built program, and finds things in the pictures that it draws."""
import csv
import io
import os
import re
import subprocess
import xml.etree.ElementTree as ElementTree
from collections import namedtuple
from fractions import Fraction

from model import Ball


def tag(element):
    return element.tag.split("}")[1]


def make_absolute(element, dx=0, dy=0):
    """Turns each coordinate into a number, measured from the picture's corner."""
    x, y = map(int, re.findall(r"-?\d+", element.get("transform", "0 0")))
    dx, dy = dx + x, dy + y
    for name, value in element.items():
        if name in ("x", "x1", "x2", "cx"):
            element.set(name, int(value) + dx)
        elif name in ("y", "y1", "y2", "cy"):
            element.set(name, int(value) + dy)
        elif name in ("width", "height", "r", "font-size"):
            element.set(name, int(value))
        elif name == "points":
            element.set(name, [(int(x) + dx, int(y) + dy) for x, y in re.findall(r"(\S+),(\S+)", value)])
    for child in element:
        make_absolute(child, dx, dy)


def printed(match, *options):
    log = io.StringIO()
    columns = len(Ball._fields) if match.first[0].bowler else Ball._fields.index("bowler")
    csv.writer(log).writerows(row[:columns] for row in [Ball._fields, *match.first, *match.chase])
    command = [os.environ["PROGRAM"], "--overs", str(match.overs), "--wickets", str(match.wickets), *options]
    command += ["--all-out"] if match.all_out else []
    return subprocess.run(command, input=log.getvalue().encode(), stdout=subprocess.PIPE, check=True).stdout


def draw(match, *options):
    picture = ElementTree.fromstring(printed(match, *options))
    make_absolute(picture)
    return picture


def shapes(parent, name):
    return [element for element in parent.iter() if tag(element) == name]


def words(parent):
    return ["".join(text.itertext()) for text in shapes(parent, "text")]


def groups(picture, name):
    return [element for element in picture.iter() if element.get("class") == name]


def center(circle):
    return circle.get("cx"), circle.get("cy")


def ends(line):
    return (line.get("x1"), line.get("y1")), (line.get("x2"), line.get("y2"))


def box(rect):
    """Returns the left, top, right and bottom edges."""
    x, y, width, height = (rect.get(name) for name in ["x", "y", "width", "height"])
    assert width >= 0 and height >= 0
    return x, y, x + width, y + height


def bounds(shape):
    """Returns a box around any shape, with a text taken to be as wide as it could be."""
    if tag(shape) == "rect":
        return box(shape)
    if tag(shape) == "circle":
        (x, y), reach = center(shape), shape.get("r") + 1
        return x - reach, y - reach, x + reach, y + reach
    if tag(shape) == "text":
        size = shape.get("font-size")
        width = size * len("".join(shape.itertext()))
        left = shape.get("x") - width * {"start": 0, "middle": 0.5, "end": 1}[shape.get("text-anchor", "start")]
        return left, shape.get("y") - size, left + width, shape.get("y") + size / 4
    xs, ys = zip(*(ends(shape) if tag(shape) == "line" else shape.get("points")))
    return min(xs), min(ys), max(xs), max(ys)


def is_painted(shape):
    """SVG paints nothing, not even an outline, for a box with no area or a path of one point."""
    if tag(shape) == "rect":
        return shape.get("width") > 0 and shape.get("height") > 0
    if tag(shape) == "circle":
        return shape.get("r") > 0
    return tag(shape) == "line" or len(shape.get("points")) >= 2


def is_nearest_pixel(drawn, exact):
    return abs(drawn - exact) <= Fraction(1, 2)


def key_color(picture, name):
    """Returns the color that the legend gives for this name."""
    elements = list(picture.iter())
    return next(a.get("fill") for a, b in zip(elements, elements[1:]) if tag(a) == "rect" and b.text == name)


class Grid(namedtuple("Grid", "left right bottom top most numbers")):
    """A plot's area. `most` is the value at its top, and `numbers` has the x of each over's number."""

    def y(self, value):
        assert 0 <= value <= self.most
        return self.bottom - Fraction(value * (self.bottom - self.top), self.most)

    def x(self, value, most):
        return self.left + Fraction(value * (self.right - self.left), most)


def grids(picture):
    """Reads each plot's scale from the numbers on its axes, as a viewer would."""
    plots, elements = [], list(picture.iter())
    labels = {text for bar in groups(picture, "over") for text in shapes(bar, "text")}
    for before, text in zip(elements, elements[1:]):
        if text.get("font-size") != 12 or text in labels:
            continue
        if text.get("text-anchor") == "end":
            if text.text == "0":
                plots.append(({}, {}))
            assert abs(text.get("y") - before.get("y1")) < 6
            plots[-1][0][int(text.text)] = before
        elif text.text != "Overs":
            plots[-1][1][int(text.text)] = text.get("x")

    found = []
    for lines, numbers in plots:
        (left, bottom), (right, _) = ends(lines[0])
        grid = Grid(left, right, bottom, lines[max(lines)].get("y1"), max(lines), numbers)
        assert grid.bottom - grid.top >= 80 and grid.right - grid.left >= 400
        assert all(is_nearest_pixel(line.get("y1"), grid.y(value)) for value, line in lines.items())
        found.append(grid)
    return found
