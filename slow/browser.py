#!/usr/bin/env python3
# Tries the built program's SVG in Chromium, which the gate doesn't need. To run it:
#   stet build && PROGRAM=tmp/main slow/browser.py
import html
import itertools
import json
import os
import random
import re
import subprocess
import tempfile
import time
import zlib
from pathlib import Path


def sheet(*options, seed=1):
    command = [os.environ["PROGRAM"], "--seed", str(seed), *options]
    return subprocess.run(command, check=True, capture_output=True, encoding="utf-8").stdout


def chromium(folder, name, contents, *options, limit=300):
    """Opens `contents` as a file of this name, and returns what Chromium prints."""
    (folder / name).write_text(contents, encoding="utf-8")
    command = ["chromium", "--headless", "--no-sandbox", f"--user-data-dir={folder}/profile"]
    command += [*options, (folder / name).as_uri()]

    # `timeout` also stops the processes that Chromium has started.
    done = subprocess.run(["timeout", str(limit), *command], capture_output=True, encoding="utf-8")
    assert done.returncode != 124, f"Chromium took more than {limit} s"
    done.check_returncode()
    return done.stdout


def letters_of(cmap):
    """Reads a font's table from its glyphs to their letters."""
    letters = {}
    for row in re.findall(r"^(?:<\w{4}> ){1,2}<\w{4}>$", cmap.split("endcodespacerange")[1], re.M):
        *glyphs, letter = [int(number, 16) for number in re.findall(r"\w+", row)]
        for step, glyph in enumerate(range(glyphs[0], glyphs[-1] + 1)):
            letters[glyph] = chr(letter + step)

    return letters


def printed_pages(pdf):
    """Yields each sheet's size in points, the matrix of its first text, and its last text."""
    objects = dict(re.findall(rb"(\d+) 0 obj(.*?)endobj", pdf, re.S))

    def stream(owner, key):
        packed = objects[re.search(rb"/%s (\d+)" % key, owner)[1]].split(b"stream\n", 1)[1]
        return zlib.decompress(packed).decode("latin-1")

    for page in objects.values():
        if b"/Type /Page\n" in page:
            size = re.search(rb"/MediaBox \[0 0 (\S+) (\S+)\]", page).groups()
            before_text, *texts = stream(page, b"Contents").split("\nBT\n")
            matrix = re.findall(r"(.*) cm\n", before_text)[-1].split()

            font = objects[re.match(r"/F(\d+)", texts[-1])[1].encode()]
            letters = letters_of(stream(font, b"ToUnicode"))
            glyphs = re.findall(r"....", "".join(re.findall(r"<(\w+)> Tj", texts[-1])))
            last_text = "".join(letters[int(glyph, 16)] for glyph in glyphs)
            yield list(map(float, size)), list(map(float, matrix)), last_text


def check_printing(folder, svg):
    """Within a minute, each page comes out in order, at the top of an A4 sheet of its own.
    Returns the seconds that a page took."""
    pdf = folder / "sheet.pdf"
    pdf.unlink(missing_ok=True)
    started = time.monotonic()

    # A flag such as --disable-pdf-tagging would skip work that's done when a tutor saves a PDF.
    chromium(folder, "sheet.svg", svg, f"--print-to-pdf={pdf}", "--no-pdf-header-footer", limit=60)
    seconds = time.monotonic() - started

    pages = list(printed_pages(pdf.read_bytes()))
    count = svg.count("class='page'")
    assert len(pages) == count, f"{count} pages took {len(pages)} sheets"
    for number, ((width, height), matrix, folio) in enumerate(pages, 1):
        assert abs(width - 595.3) < 1 and abs(height - 841.9) < 1, (width, height)
        shift = matrix[5] / matrix[3]
        assert abs(shift) < 1, f"page {number} is {shift:.1f} pixels out of place"
        assert folio == f"Page {number} of {count}", f"sheet {number} ends with {folio}"

    return seconds / count


def check_growth(folder, *options):
    """Whatever is on the pages, each takes about as long in a long sheet as in a short one."""
    seed = random.randrange(10**9)
    print("printing --seed", seed, *options, flush=True)
    short = check_printing(folder, sheet("--count", "50", *options, seed=seed))
    for count in ["300", "600"]:
        long = check_printing(folder, sheet("--count", count, *options, seed=seed))
        assert long < 2 * short, f"a page took {short:.3f} s at --count 50, {long:.3f} s at {count}"


# This goes by where the letters are set, since the ink of an underscore sticks out past that.
MEASURE = """
const pages = [...document.querySelectorAll(".page")].map(page =>
  [...page.querySelectorAll("text")].filter(text => text.textContent).map(text => {
    const start = text.getStartPositionOfChar(0).matrixTransform(text.getScreenCTM())
    const left = Math.round(start.x), right = Math.round(start.x + text.getComputedTextLength())
    return [text.textContent, left, right, start.y]
  }))
document.body.textContent = JSON.stringify(pages)
"""


def check_widths(folder, svg):
    """In real fonts, all text is between the margins, and none runs into its neighbor."""
    page = f"<meta charset='utf-8'><body style='margin: 0'>{svg}<script>{MEASURE}</script>"
    dom = chromium(folder, "sheet.html", page, "--dump-dom")
    pages = json.loads(html.unescape(re.search(r"<body[^>]*>(\[.*\])", dom)[1]))
    assert len(pages) == svg.count("class='page'")
    for texts in pages:
        texts.sort(key=lambda text: text[1])
        for text, left, right, _ in texts:
            assert 56 <= left < right <= 738, f"{text} runs from {left} to {right}"

        for (first, _, right, y), (second, left, _, other_y) in itertools.combinations(texts, 2):
            assert right <= left or abs(y - other_y) > 10, f"{first} runs into {second}"


with tempfile.TemporaryDirectory() as folder:
    check_printing(Path(folder), sheet("--count", "450", "--part", "riddles"))
    check_printing(Path(folder), sheet("--count", "200", seed=5))
    for method in ["elimination", "substitution"]:
        check_growth(Path(folder), "--method", method)
        check_growth(Path(folder), "--method", method, "--ago", str(random.randint(1, 10)))
        check_widths(Path(folder), sheet("--count", "600", "--method", method))

    check_widths(Path(folder), sheet("--count", "600", "--ago", "3"))

    # These have the widest rows among the first 120,000 seeds.
    for seed in [18540, 57323, 58978, 102589]:
        options = ["--count", "1", "--level", "hard", "--method", "substitution"]
        check_widths(Path(folder), sheet(*options, seed=seed))
