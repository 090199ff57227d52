#!/usr/bin/env python3
# Tries the built program's SVG in Chromium, which the gate doesn't need. To run it:
#   stet build && PROGRAM=tmp/main slow/browser.py
import html
import itertools
import json
import os
import re
import subprocess
import tempfile
import zlib
from pathlib import Path


def sheet(*options, seed=1):
    command = [os.environ["PROGRAM"], "--seed", str(seed), *options]
    return subprocess.run(command, check=True, capture_output=True, encoding="utf-8").stdout


def chromium(folder, name, contents, *options, limit=300):
    """Opens `contents` as a file of this name, and returns what Chromium prints."""
    (folder / name).write_text(contents, encoding="utf-8")
    command = ["chromium", "--headless", "--no-sandbox", f"--user-data-dir={folder}/profile"]
    command += [*options, (folder / name).as_uri()]

    # `timeout` also stops the processes that Chromium has started.
    done = subprocess.run(["timeout", str(limit), *command], capture_output=True, encoding="utf-8")
    assert done.returncode != 124, f"Chromium took more than {limit} s"
    done.check_returncode()
    return done.stdout


def printed_pages(pdf):
    """Yields each sheet's size in points, and the matrix that places its first text."""
    objects = dict(re.findall(rb"(\d+) 0 obj(.*?)endobj", pdf, re.S))
    for page in objects.values():
        if b"/Type /Page\n" in page:
            size = re.search(rb"/MediaBox \[0 0 (\S+) (\S+)\]", page).groups()
            stream = objects[re.search(rb"/Contents (\d+)", page)[1]].split(b"stream\n", 1)[1]
            before_text = zlib.decompress(stream).split(b"\nBT\n")[0]
            matrix = re.findall(rb"(.*) cm\n", before_text)[-1].split()
            yield [float(number) for number in size], [float(number) for number in matrix]


def check_printing(folder, svg):
    """Within a minute, each page comes out at the top of an A4 sheet of its own."""
    pdf = folder / "sheet.pdf"
    pdf.unlink(missing_ok=True)

    # A flag such as --disable-pdf-tagging would skip work that's done when a tutor saves a PDF.
    chromium(folder, "sheet.svg", svg, f"--print-to-pdf={pdf}", "--no-pdf-header-footer", limit=60)
    pages = list(printed_pages(pdf.read_bytes()))
    count = svg.count("class='page'")
    assert len(pages) == count, f"{count} pages took {len(pages)} sheets"
    for number, ((width, height), matrix) in enumerate(pages, 1):
        assert abs(width - 595.3) < 1 and abs(height - 841.9) < 1, (width, height)
        shift = matrix[5] / matrix[3]
        assert abs(shift) < 1, f"page {number} is {shift:.1f} pixels out of place"


# This goes by where the letters are set, since the ink of an underscore sticks out past that.
MEASURE = """
const pages = [...document.querySelectorAll(".page")].map(page =>
  [...page.querySelectorAll("text")].filter(text => text.textContent).map(text => {
    const start = text.getStartPositionOfChar(0).matrixTransform(text.getCTM())
    const left = Math.round(start.x), right = Math.round(start.x + text.getComputedTextLength())
    return [text.textContent, left, right, start.y]
  }))
document.body.textContent = JSON.stringify(pages)
"""


def check_widths(folder, svg):
    """In real fonts, all text is between the margins, and none runs into its neighbor."""
    page = f"<meta charset='utf-8'><body style='margin: 0'>{svg}<script>{MEASURE}</script>"
    dom = chromium(folder, "sheet.html", page, "--dump-dom")
    pages = json.loads(html.unescape(re.search(r"<body[^>]*>(\[.*\])", dom)[1]))
    assert len(pages) == svg.count("class='page'")
    for texts in pages:
        texts.sort(key=lambda text: text[1])
        for text, left, right, _ in texts:
            assert 56 <= left < right <= 738, f"{text} runs from {left} to {right}"

        for (first, _, right, y), (second, left, _, other_y) in itertools.combinations(texts, 2):
            assert right <= left or abs(y - other_y) > 10, f"{first} runs into {second}"


with tempfile.TemporaryDirectory() as folder:
    check_printing(Path(folder), sheet("--count", "450", "--part", "riddles"))
    check_printing(Path(folder), sheet("--count", "200", seed=5))
    for method in ["elimination", "substitution"]:
        check_widths(Path(folder), sheet("--count", "600", "--method", method))

    check_widths(Path(folder), sheet("--count", "600", "--ago", "3"))

    # These have the widest rows among the first 120,000 seeds.
    for seed in [18540, 57323, 58978, 102589]:
        options = ["--count", "1", "--level", "hard", "--method", "substitution"]
        check_widths(Path(folder), sheet(*options, seed=seed))
