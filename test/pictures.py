#!/usr/bin/env python3
# Reads a long SVG from the built program, and measures its pages and bars.
import os
import re
import subprocess
import xml.etree.ElementTree as ElementTree

COUNT = 600
svg = subprocess.run(
    [os.environ["PROGRAM"], "--seed", "1", "--count", str(COUNT)], check=True, capture_output=True
).stdout


def shapes(group, top=0.0):
    """Yields each shape in order, with the height at which its group starts."""
    for child in group:
        tag = child.tag.split("}")[1]
        if tag == "g":
            yield from shapes(child, top + float(child.get("transform").split()[1].rstrip(")")))
        else:
            yield tag, child, top


answers = bars = 0
for page in ElementTree.fromstring(svg).findall("{*}svg"):
    ticks, edges = {}, None
    for tag, shape, top in shapes(page):
        text = "".join(shape.itertext())
        if tag == "text" and not text.startswith(("Made with", "Page ")):
            assert top + float(shape.get("y")) < 1070, f"{text} runs into the footer"

        if answer := re.fullmatch(r"Riddle \d+: (.*)", text):
            ages = {name: int(age) for name, age in re.findall(r"(\w+) is (\d+)", answer[1])}
            ticks = {}
            answers += 1
        elif re.fullmatch(r"today|[+−]\d+", text):
            ticks[0 if text == "today" else int(text.replace("−", "-"))] = float(shape.get("x"))
        elif label := re.fullmatch(r"([A-Z]\w+) (?:today|(\d+) years? ago|in (\d+) years?)", text):
            span = (-ages[label[1]], int(label[3] or 0) - int(label[2] or 0))
            edges = []
        elif edges is not None and tag == "rect":
            edges += [float(shape.get("x")), float(shape.get("x")) + float(shape.get("width"))]
        elif edges is not None and shape.get("class") == "note":
            # By the axis's own labels, the bar runs from the person's birth to the labeled time.
            first, last = min(ticks), max(ticks)
            scale = (ticks[last] - ticks[first]) / (last - first)
            for edge, year in zip((edges[0], edges[-1]), span):
                assert first <= year <= last
                assert abs(edge - ticks[first] - (year - first) * scale) < 0.2, (ages, span)

            age = span[1] - span[0]
            assert re.match(r"\w+", text)[0] == (str(age) if age else "born"), (text, span)
            edges = None
            bars += 1

assert answers == COUNT and bars >= 6 * COUNT, (answers, bars)
