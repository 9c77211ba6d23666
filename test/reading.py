"""Runs the built program, and finds things in the pictures that it draws."""
import csv
import io
import os
import re
import subprocess
import xml.etree.ElementTree as ElementTree

from model import Ball


def tag(element):
    return element.tag.split("}")[1]


def placed(element, x=0, y=0):
    """Yields each element in the order that it's drawn, with the offset that applies to it."""
    dx, dy = map(int, re.findall(r"-?\d+", element.get("transform", "0 0")))
    yield element, x + dx, y + dy
    for child in element:
        yield from placed(child, x + dx, y + dy)


def draw(match, *options):
    log = io.StringIO()
    csv.writer(log).writerows([Ball._fields, *match.first, *match.chase])
    command = [os.environ["PROGRAM"], "--overs", str(match.overs), "--wickets", str(match.wickets), *options]
    done = subprocess.run(command, input=log.getvalue().encode(), stdout=subprocess.PIPE, check=True)
    return ElementTree.fromstring(done.stdout)


def shapes(parent, name):
    return [element for element in parent.iter() if tag(element) == name]


def words(parent):
    return ["".join(text.itertext()) for text in shapes(parent, "text")]


def groups(picture, name):
    return [element for element in picture.iter() if element.get("class") == name]
