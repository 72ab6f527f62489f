#!/usr/bin/env python3
"""Reads the page's pixels back in a light and a dark contrast theme, where the browser forces its own colors."""
import itertools
import math
import random

from built_server import joined, let_play_go_first, running_server
from chromium import running_browser
from game import close, hand_in, join_round, posted_by, started_by

PAPERS = ["Butter", "Coral", "Rose", "Lilac", "Sky", "Mint"]
TWO_HOLES = "o..." "...." "..o." "...."

# These leave a hole, a ring and several counts of layers on the folded sheet.
STEPS = [{"punch": [0, 0]}, {"fold": ["left", 1]}, {"fold": ["bottom", 3]}, {"punch": [1, 1]}]

# Each piece of text that's wholly in the window, with its box, apart from those on a disabled button.
TEXTS = """() => [...document.querySelectorAll("main *")].filter(it => !it.closest(":disabled, .sr-only"))
  .flatMap(it => [...it.childNodes]).filter(it => it.nodeType == Node.TEXT_NODE && it.data.trim())
  .map(node => { const range = new Range; range.selectNode(node); return [node.data, range.getBoundingClientRect()] })
  .filter(([, box]) => box.width > 0 && box.bottom < innerHeight)
  .map(([text, box]) => [text, [box.x, box.y + 2, box.width, box.height - 4]])"""


def stands_out(colors):
    """Whether the lightest and the darkest have the contrast that WCAG asks of a drawing."""
    def linear(value):
        return value / 12.92 if value <= 0.04045 else ((value + 0.055) / 1.055) ** 2.4

    levels = [sum(share * linear(it / 255) for share, it in zip([0.2126, 0.7152, 0.0722], color)) for color in colors]
    return (max(levels) + 0.05) / (min(levels) + 0.05) >= 3


def colors_at(tab, selector, left, top, width=0, height=0):
    """The colors in a part of each match, which is given in fractions of its box."""
    return tab.colors_in([[x + left * w, y + top * h, width * w, height * h] for x, y, w, h in tab.boxes(selector)])


def drawn_marks(tab):
    """Each square as it looks: "o" for a hole, "*" for a ring, and "." for plain paper."""
    papers, middles = colors_at(tab, ".square", 0.87, 0.87), colors_at(tab, ".square", 0.5, 0.5)
    lower_halves = colors_at(tab, ".square", 0.15, 0.5, 0.7, 0.35)
    return "".join(
        "o" if stands_out(paper + middle) else "*" if stands_out(lower_half) else "."
        for paper, middle, lower_half in zip(papers, middles, lower_halves)
    )


def contrast_themes(tab):
    for scheme in ["light", "dark"]:
        tab.set_theme(scheme, is_forced=True)
        yield scheme


def described_marks(tab):
    """The same, by what a screen reader is told, as in "4 layers, 2 pierced"."""
    words = tab.run("() => [...document.querySelectorAll('.square')].map(it => it.ariaDescription.split(' '))")
    return "".join("." if pierced == "0" else "o" if pierced == layers else "*" for layers, _, pierced, _ in words)


def check_screen(tab):
    """Every mark on the folded sheet has to show, and so does every arrow, number and word on the screen."""
    for theme in contrast_themes(tab):
        assert drawn_marks(tab) == described_marks(tab), (theme, drawn_marks(tab), described_marks(tab))
        assert all(stands_out(it) for it in colors_at(tab, ".arrow", 0.25, 0.25, 0.5, 0.5)), theme
        texts, boxes = zip(*tab.run(TEXTS))
        faint = [text for text, colors in zip(texts, tab.colors_in(boxes)) if not stands_out(colors)]
        assert not faint, (theme, faint)


def check_random_steps(tab, chance):
    for n, kind in enumerate([".square", ".square", ".arrow", ".arrow", ".square"], 1):
        labels = tab.run("it => [...document.querySelectorAll(it)].map(it => it.ariaLabel)", f"{kind}:not([aria-disabled=true])")
        tab.click(chance.choice(labels), until=f".steps li:nth-child({n})")
    check_screen(tab)


def check_two_punches(tab):
    for n, label in enumerate(["Punch column 1, row 1", "Punch column 3, row 3"], 1):
        tab.click(label, until=f".steps li:nth-child({n})")
    for theme in contrast_themes(tab):
        assert drawn_marks(tab) == TWO_HOLES, (theme, drawn_marks(tab))


def check_swatches(tab, chosen):
    tab.click(chosen, until=f"[aria-label={chosen}][aria-pressed=true]")
    for theme in contrast_themes(tab):
        colors = [it for [it] in colors_at(tab, ".swatch", 0.5, 0.5)]
        assert len(colors) == 6 and all(math.dist(*pair) > 20 for pair in itertools.combinations(colors, 2)), (theme, colors)
        beside = tab.colors_in([[x + w + 1, y + h / 2, 4, 1] for x, y, w, h in tab.boxes(".swatch")])
        assert [stands_out(it) for it in beside] == [it == chosen for it in PAPERS], (theme, beside)


let_play_go_first()
with running_server(), running_browser() as browser:
    ann, bo = joined("Ann", "ann@example.com"), joined("Bo", "bo@example.com")
    round_id = started_by(ann, "Week 1")
    join_round(bo, ann, round_id)
    puzzle_id = posted_by(ann, round_id, STEPS)
    setting, puzzle = f"/rounds/{round_id}/set", f"/puzzles/{puzzle_id}"

    for path in ["/practice", setting, puzzle]:
        with browser.tab(bo) as tab:
            tab.visit(path)
            if path == setting:
                tab.click("4 × 4", until="[aria-label^='The folded sheet, 4 wide']")
            check_two_punches(tab)

    chance = random.Random(1)
    for paper in PAPERS:
        with browser.tab(bo) as tab:
            tab.visit(setting)
            check_swatches(tab, paper)
            check_random_steps(tab, chance)

    # A setter's replay of their own method, and then everyone's.
    with browser.tab(ann) as tab:
        tab.visit(puzzle)
        assert set(described_marks(tab)) == set("o*.")
        check_screen(tab)
        hand_in(bo, puzzle_id, [{"punch": [0, 0]}, {"punch": [2, 2]}])
        close(ann, round_id)
        tab.wait_for(".revealed")
        check_screen(tab)
        tab.click("Bo\nAttempt 1 · 1 missing, 1 extra", until=".legend")
        assert described_marks(tab) == TWO_HOLES
        check_screen(tab)
        for path in ["/", f"/rounds/{round_id}"]:
            tab.visit(path)
            check_screen(tab)
