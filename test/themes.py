#!/usr/bin/env python3
"""Reads scores and colors back from pictures of the built page, in high-contrast themes."""
import sys

from chromium import open_tab

# Each has a value for forced-colors, and one for prefers-color-scheme.
THEMES = [("active", "light"), ("active", "dark")]

failures = []


def expect(what, seen, wanted):
    if seen != wanted:
        failures.append(f"{theme}: {what}: saw {seen}, and not {wanted}")


def shape_of_star(rows):
    """Tells a solid star from an outline, in a picture that has had its color taken out."""
    grays = [[0.3 * red + 0.59 * green + 0.11 * blue for red, green, blue in row] for row in rows]
    paper = grays[0][0]
    ink = {(x, y) for y, row in enumerate(grays) for x, it in enumerate(row) if abs(it - paper) > 30}
    if not ink:
        return " "

    middle = tuple(round(sum(values) / len(ink)) for values in zip(*ink))
    return "★" if middle in ink else "☆"


def stars(tab, place):
    """Each score in that part of the page, as it looks."""
    shapes = "".join(shape_of_star(tab.pixels(box)) for box in tab.boxes(f"{place} .stars > *"))
    return [shapes[at:at + 3] for at in range(0, len(shapes), 3)]


def color_at(tab, x, y):
    return "rgb(%d, %d, %d)" % tab.pixels({"x": x, "y": y, "width": 1, "height": 1})[0][0]


def check_legend(tab, lens, count):
    tab.click(lens)
    spans = tab.boxes(".legend span")
    dots = [color_at(tab, box["x"] + 4, box["y"] + box["height"] / 2) for box in spans]
    stroke = "selector => getComputedStyle(document.querySelector(selector)).stroke"
    branches = [tab.run(stroke, f".branch.{lens.lower()}-{shade}") for shade in range(count)]
    expect(f"the dots for {lens}", dots, branches)
    expect(f"the number of colors for {lens}", len(set(dots)), count)


def check_the_bread(tab):
    tab.visit(1)
    for seat, score in [(2120, "★★☆"), (2119, "★☆☆"), (2121, "★☆☆")]:
        tab.go_to_seat(seat)
        tab.click("Hand over the bread")
        expect(f"the card after seat {seat}", stars(tab, ".errand"), [score])

    tab.click("Notes")
    expect("the bread's row", stars(tab, "dialog"), ["★☆☆"])
    tab.click("Close")
    tab.click("On the tree")
    check_legend(tab, "Kinship", 6)


with open_tab() as tab:
    for theme in THEMES:
        tab.set_theme(*theme)
        check_the_bread(tab)

sys.exit("\n".join(failures) or 0)
