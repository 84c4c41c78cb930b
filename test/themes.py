#!/usr/bin/env python3
"""Reads scores and colors back from pictures of the built page, in every theme."""
import sys

from chromium import open_tab

# Each has a value for forced-colors, and one for prefers-color-scheme.
THEMES = [("none", "light"), ("none", "dark"), ("active", "light"), ("active", "dark")]
SCORES = {1: "★☆☆", 2: "★★☆", 3: "★★★"}

failures = []


def expect(what, seen, wanted):
    if seen != wanted:
        failures.append(f"{theme}: {what}: saw {seen}, and not {wanted}")


def without_color(rows):
    return [[0.3 * red + 0.59 * green + 0.11 * blue for red, green, blue in row] for row in rows]


def shape_of_star(rows):
    """Tells a solid star from an outline."""
    grays = without_color(rows)
    paper = grays[0][0]
    ink = {(x, y) for y, row in enumerate(grays) for x, it in enumerate(row) if abs(it - paper) > 30}
    if not ink:
        return " "

    middle = tuple(round(sum(values) / len(ink)) for values in zip(*ink))
    return "★" if middle in ink else "☆"


def stars(tab, place):
    """Each score in that part of the page, as it looks."""
    shapes = "".join(map(shape_of_star, tab.pictures(tab.boxes(f"{place} .stars > *"))))
    return [shapes[at:at + 3] for at in range(0, len(shapes), 3)]


def dot_colors(tab, selector):
    """The color of the dot that each of these elements begins with."""
    pictures = tab.pictures(tab.boxes(selector))
    return ["rgb(%d, %d, %d)" % tuple(rows[len(rows) // 2][4]) for rows in pictures]


def check_legend(tab, lens, count):
    tab.click(lens)
    dots = dot_colors(tab, ".legend span")
    stroke = "selector => getComputedStyle(document.querySelector(selector)).stroke"
    branches = [tab.run(stroke, f".branch.{lens.lower()}-{shade}") for shade in range(count)]
    expect(f"the dots for {lens}", dots, branches)
    expect(f"the number of colors for {lens}", len(set(dots)), count)


def check_the_bread(tab):
    tab.start_game()
    for seat, score in [(2120, "★★☆"), (2119, "★☆☆"), (2121, "★☆☆")]:
        tab.go_to_seat(seat)
        tab.click("Hand over the bread")
        expect(f"the card after seat {seat}", stars(tab, ".errand"), [score])

    tab.click("Notes")
    expect("the bread's row", stars(tab, "dialog"), ["★☆☆"])
    tab.click("Close")
    tab.click("On the tree")
    check_legend(tab, "Kinship", 6)


def check_every_score(tab):
    """Every number of stars, in every place that shows one."""
    tab.start_game()
    for count, score in SCORES.items():
        refused = [5, 6][:3 - count]
        for errand in [{"refused": refused}, {"refused": refused, "earned": [count]}]:
            tab.save("meals", errand)
            expect(f"the card for {errand}", stars(tab, "main"), [score])

        tab.save("meals", {"earned": [3]})
        for is_delivered in [False, True]:
            trip = {"refused": refused, "is_delivered": is_delivered}
            tab.save("notes", {"in_hand": 0, "trips": [[0, trip]]})
            expect(f"the card for {trip}", stars(tab, "main"), [score])

        tab.click("Notes")
        expect("a dish and its note", stars(tab, "dialog"), [SCORES[3], score])
        tab.click("Close")
        tab.save("notes", {})

    earned = [3, 2, 1, 3, 3, 2, 3, 1]
    tab.save("meals", {"errand": 7, "earned": earned})
    for button, way_out in [("Notes", "Close"), ("Stand for the toast", "Serve seconds")]:
        tab.click(button)
        expect(button, stars(tab, "dialog"), [SCORES[count] for count in earned])
        tab.click(way_out)


def check_every_color(tab):
    """All that stands for something by its color, on the tree and the strip below it."""
    tab.start_game()
    tab.go_to_seat(2500)
    tab.click("Mark them on the tree")
    for lens, count in [("Kinship", 6), ("Hair", 4), ("Noses", 5)]:
        check_legend(tab, lens, count)

    pins = dot_colors(tab, ".pin")
    expect("the player's pin and the guest's", pins, ["rgb(20, 112, 111)", "rgb(156, 47, 59)"])

    # The camera's frame runs across the bottom of the ticks.
    [ticks] = tab.pictures(tab.boxes(".ticks"))
    grays = without_color(ticks)[1]
    expect("whether the marks stand out on the strip", max(grays) - min(grays) > 100, True)


with open_tab() as tab:
    for theme in THEMES:
        tab.set_theme(*theme)
        check_the_bread(tab)
        check_every_score(tab)
        check_every_color(tab)

sys.exit("\n".join(failures) or 0)
