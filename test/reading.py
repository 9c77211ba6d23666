"""Runs the built program, and finds things in the pictures that it draws."""
import csv
import io
import os
import re
import subprocess
import xml.etree.ElementTree as ElementTree

from model import Ball


def tag(element):
    return element.tag.split("}")[1]


def placed(element, x=0, y=0):
    """Yields each element in the order that it's drawn, with the offset that applies to it."""
    dx, dy = map(int, re.findall(r"-?\d+", element.get("transform", "0 0")))
    yield element, x + dx, y + dy
    for child in element:
        yield from placed(child, x + dx, y + dy)


def draw(balls, overs, wickets, chart):
    log = io.StringIO()
    csv.writer(log).writerows([Ball._fields, *balls])
    command = [os.environ["PROGRAM"], "--overs", str(overs), "--wickets", str(wickets), "--chart", chart]
    done = subprocess.run(command, input=log.getvalue().encode(), stdout=subprocess.PIPE, check=True)
    return ElementTree.fromstring(done.stdout)


def groups(picture, name):
    return [element for element in picture.iter() if element.get("class") == name]
