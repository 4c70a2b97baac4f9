#!/usr/bin/env python3
"""Plays a movie in Chromium, and measures what's really drawn."""
import html
import json
import os
import re
import shutil
import subprocess
import sys
from pathlib import Path
from xml.etree import ElementTree

LIST = """\
Ann & Co, 2010-01-01, born
Ben, 2012-07-01, born
Ann & Co, 2011-01-01, 76
Ann & Co, 2015-01-01, 108.3
Ann & Co, 2023-01-01, 152
Ann & Co, 2025-01-01, 156
Ben, 2013-07-01, 74
Ben, 2017-01-01, 107.5
Ben, 2023-01-01, 146
Ben, 2024-12-01, 160
"""

# For each mark's line: the child's place, and their height in millimeters.
MARKS = {3: (0, 760), 4: (0, 1083), 5: (0, 1520), 6: (0, 1560),
         7: (1, 740), 8: (1, 1075), 9: (1, 1460), 10: (1, 1600)}

# A figure's own units are millimeters, and its box is empty while it's hidden.
MEASURE = """
const svg = document.querySelector('svg'), byId = id => document.getElementById(id);
const length = parseFloat(svg.querySelector('animate').getAttribute('dur'));
const isShown = node => node == svg ||
  (getComputedStyle(node).display != 'none' && isShown(node.parentNode));
const words = id => [...byId(id).querySelectorAll('text')].filter(isShown).map(t => t.textContent);
const topOf = node => {
  const box = node.getBBox();
  return new DOMPoint(box.x, box.y).matrixTransform(node.getCTM()).y;
};
function frame(time) {
  svg.setCurrentTime(time);
  const people = [0, 1].map(place => {
    const figure = byId('figure-' + place);
    if (!isShown(figure)) return null;
    const outline = getComputedStyle(figure.querySelector('path')).strokeOpacity;
    return {height: -figure.getBBox().y, top: topOf(figure), sketched: outline == '1',
            label: words('height-' + place).join()};
  });
  const marks = [...svg.querySelectorAll('[id^=mark-] path')].filter(isShown)
    .map(tick => [tick.closest('[id]').id.slice(5), topOf(tick)]);
  return {people, marks: Object.fromEntries(marks), clock: words('clock'), banner: words('overtakings')};
}
svg.pauseAnimations();
const frames = [], atMarks = {};
for (let time = 0; time < length; time += 0.1) frames.push(frame(time));
for (const mark of svg.querySelectorAll('[id^=mark-]')) {
  const start = mark.querySelector('animate').getAttribute('keyTimes').split(';')[1];
  atMarks[mark.id.slice(5)] = frame(start * length + 0.0005);
}
const result = [frames, atMarks];
"""


# Three children whose marks are close together. Some are loose, which makes the widest labels.
CROWD = "".join(
    f"{name}, {born}-01-01, born\n" + "".join(
        f"{name}, {year}-{month:02}{'' if month in (3, 5) else '-01'}, {height + step * gain:.1f}\n"
        for step, (year, month) in enumerate((year, month) for year in range(2018, 2024) for month in (3, 5, 9)))
    for name, born, height, gain in [("Al", 1900, 160, 1.9), ("Bo", 2007, 150, 1.5), ("Cy", 2007, 150, 1.1)]
) + "Wilhelmina Woo, 2023-01-01, born\nWilhelmina Woo, 2023-01-01, 28\n"

# The boxes of the pencil lines, and of the labels and names beside them, on the finished doorframe.
BOXES = """
const svg = document.querySelector('svg');
svg.pauseAnimations();
svg.setCurrentTime(parseFloat(svg.querySelector('animate').getAttribute('dur')) - 1);
const boxes = selector => [...svg.querySelectorAll(selector)].map(node => node.getBoundingClientRect());
const result = [boxes('[id^=mark-] path'), boxes('[font-size="8"] text')];
"""

# A solid line under a dotted one, the reverse, and a dotted one alone. The lines are out of order.
PLATEAUS = """\
Maya, 2005-03-14, born
Maya, Mar 2022, 164
Maya, 2021-03-14, 1.64 m
Maya, 2020-03-14, 158
Maya, age 14, 158
Maya, 2017, 150
"""

# For each mark's line, the tooltips that pointing gives all along its pencil line and its label.
TOOLTIPS = """
const svg = document.querySelector('svg'), found = {};
svg.pauseAnimations();
svg.setCurrentTime(parseFloat(svg.querySelector('animate').getAttribute('dur')) - 1);
const tooltipOf = node => node.querySelector(':scope > title')?.textContent ?? tooltipOf(node.parentNode);
for (const mark of svg.querySelectorAll('[id^=mark-]')) {
  const tooltips = new Set();
  for (const shape of mark.querySelectorAll('path, text')) {
    const box = shape.getBoundingClientRect();
    for (let x = box.left + 1; x < box.right - 1; x++) {
      tooltips.add(tooltipOf(document.elementFromPoint(x, box.top + box.height / 2)));
    }
  }
  found[mark.id.slice(5)] = [...tooltips];
}
const result = [found];
"""


def play(marks, alignment, measure):
    Path("marks").write_text(marks)
    subprocess.run([os.environ["PROGRAM"], "marks", "--by", alignment, "-o", "movie.svg"], check=True)
    ElementTree.parse("movie.svg")  # Opened by itself, it has to be valid XML.
    page = Path("page.html")
    show = "document.body.innerHTML = '<pre></pre>'; document.body.firstChild.append(JSON.stringify(result))"
    script = "onload = () => setTimeout(() => {" + measure + show + "})"  # The movie starts after loading.
    page.write_text(f"<meta charset=utf-8>{Path('movie.svg').read_text()}<script>{script}</script>")
    command = ["chromium", "--headless", "--no-sandbox", "--user-data-dir=profile",
               "--window-size=2800,2000", "--virtual-time-budget=1000", "--dump-dom"]
    dom = subprocess.run(command + [page.resolve().as_uri()], capture_output=True, text=True, timeout=120)
    return json.loads(html.unescape(re.search(r"<pre>(\[.*)</pre>", dom.stdout)[1]))


def check(alignment):
    frames, at_marks = play(LIST, alignment, MEASURE)
    for line, (place, millimeters) in MARKS.items():
        frame = at_marks[str(line)]
        person = frame["people"][place]
        assert abs(person["height"] - millimeters) < 0.1, (line, person)
        assert abs(person["top"] - frame["marks"][str(line)]) < 0.1, (line, frame)
        assert not person["sketched"], (line, person)

    for place in (0, 1):
        people = [frame["people"][place] for frame in frames if frame["people"][place]]
        heights = [person["height"] for person in people]
        # The browser works in 32-bit floats.
        assert all(later > earlier - 0.001 for earlier, later in zip(heights, heights[1:]))
        assert all(person["sketched"] == ("a guess" in person["label"]) for person in people)
        assert people[0]["sketched"]

    paused = [frame for frame in frames if frame["banner"]]
    assert len(paused) == 25 and paused[0]["banner"][0].startswith("Ben overtakes Ann & Co")
    assert all(frame["people"] == paused[0]["people"] for frame in paused)

    first_with_ben = next(frame for frame in frames if frame["people"][1])
    assert first_with_ben["clock"] == {"date": ["2012", "July"], "age": ["Age 0", "and 0 months"]}[alignment]


def touches(a, b):
    return a["left"] <= b["right"] and b["left"] <= a["right"] and a["top"] <= b["bottom"] and b["top"] <= a["bottom"]


def check_labels(alignment):
    lines, labels = play(CROWD, alignment, BOXES)
    assert len(lines) == 55 and len(labels) > 4 + 16, (len(lines), len(labels))
    for at, label in enumerate(labels):
        assert not any(touches(label, other) for other in labels[:at] + lines), label


def check_tooltips(alignment):
    [found] = play(PLATEAUS, alignment, TOOLTIPS)
    top, middle = ["Maya, 2021-03-14, Mar 2022, 164.0 cm"], ["Maya, age 14, 2020-03-14, 158.0 cm"]
    assert found == {"2": top, "3": top, "4": middle, "5": middle, "6": ["Maya, 2017, 150.0 cm"]}, found


if not shutil.which("chromium"):
    Path(os.environ["SKIP_FILE"]).write_text("Chromium isn't installed")
    sys.exit(0)

for by in ("date", "age"):
    check(by)
    check_labels(by)
    check_tooltips(by)
