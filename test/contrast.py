#!/usr/bin/env python3
"""Reads the page's pixels back in a light and a dark contrast theme, where the browser forces its own colors."""
import itertools
import math

from built_server import joined, running_server
from chromium import running_browser

PAPERS = ["Butter", "Coral", "Rose", "Lilac", "Sky", "Mint"]


def stands_out(colors):
    """Whether the lightest and the darkest have the contrast that WCAG asks of a drawing."""
    def linear(value):
        return value / 12.92 if value <= 0.04045 else ((value + 0.055) / 1.055) ** 2.4

    levels = [sum(share * linear(it / 255) for share, it in zip([0.2126, 0.7152, 0.0722], color)) for color in colors]
    return (max(levels) + 0.05) / (min(levels) + 0.05) >= 3


def colors_at(tab, selector, left, top, width=0, height=0):
    """The colors in a part of each match, which is given in fractions of its box."""
    return tab.colors_in([[x + left * w, y + top * h, width * w, height * h] for x, y, w, h in tab.boxes(selector)])


def drawn_marks(tab):
    """Each square as it looks: "o" for a hole, "*" for a ring, and "." for plain paper."""
    papers, middles = colors_at(tab, ".square", 0.87, 0.87), colors_at(tab, ".square", 0.5, 0.5)
    lower_halves = colors_at(tab, ".square", 0.15, 0.5, 0.7, 0.35)
    return "".join(
        "o" if stands_out(paper + middle) else "*" if stands_out(lower_half) else "."
        for paper, middle, lower_half in zip(papers, middles, lower_halves)
    )


def contrast_themes(tab):
    for scheme in ["light", "dark"]:
        tab.set_theme(scheme, is_forced=True)
        yield scheme


def check_two_punches(tab):
    for n, label in enumerate(["Punch column 1, row 1", "Punch column 3, row 3"], 1):
        tab.click(label, until=f".steps li:nth-child({n})")
    for theme in contrast_themes(tab):
        assert drawn_marks(tab) == "o........." "o.....", (theme, drawn_marks(tab))


def check_swatches(tab, chosen):
    tab.click(chosen, until=f"[aria-label={chosen}][aria-pressed=true]")
    for theme in contrast_themes(tab):
        colors = [it for [it] in colors_at(tab, ".swatch", 0.5, 0.5)]
        assert len(colors) == 6 and all(math.dist(*pair) > 20 for pair in itertools.combinations(colors, 2)), (theme, colors)
        beside = tab.colors_in([[x + w + 1, y + h / 2, 4, 1] for x, y, w, h in tab.boxes(".swatch")])
        assert [stands_out(it) for it in beside] == [it == chosen for it in PAPERS], (theme, beside)


with running_server(), running_browser() as browser:
    ann = joined("Ann", "ann@example.com")
    round_id = ann.call("rounds/start", settings=dict(title="Week 1", attempt_limit=3))
    with browser.tab(ann) as tab:
        tab.visit("/practice")
        check_two_punches(tab)
    with browser.tab(ann) as tab:
        tab.visit(f"/rounds/{round_id}/set")
        check_swatches(tab, "Rose")
