#!/usr/bin/env python3
"""Gives awkward names to people, rounds and puzzles, and reads back where Chromium draws each letter."""
import itertools
import os
import random
import unicodedata

from built_server import joined, let_play_go_first, running_server, signed_in
from chromium import running_browser
from game import CORNERS_IN_3, close, code_of, hand_in, join_round, played_again, posted_by, started_by

HEBREW = "שרה לוי!"

member_names = []

# The letters that take up room, in the order that they're written, each with its box and its paragraph's number.
LETTERS = """selector => {
  const letters = [], paragraphs = [], range = new Range
  const texts = document.createTreeWalker(document.querySelector(selector), NodeFilter.SHOW_TEXT)
  for (let node; node = texts.nextNode();) {
    let block = node.parentElement, at = 0
    if (block.closest(".avatar")) continue
    while (getComputedStyle(block).display == "inline") block = block.parentElement
    if (!paragraphs.includes(block)) paragraphs.push(block)
    for (const letter of node.data) {
      range.setStart(node, at)
      range.setEnd(node, at += letter.length)
      const { left, right, top, bottom } = range.getBoundingClientRect()
      if (right > left && !/[\\s\\p{Cf}]/u.test(letter)) {
        letters.push({ letter, left, right, top, bottom, paragraph: paragraphs.indexOf(block) })
      }
    }
  }
  return letters
}"""


def check_drawn(tab, selector, expected):
    """An element's letters, from left to right and line by line, have to be those of `expected`."""
    letters = sorted(tab.run(LETTERS, selector), key=lambda it: (round(it["bottom"] / 8), it["left"]))
    drawn = "".join(it["letter"] for it in letters)
    assert drawn == expected.replace(" ", ""), (drawn, expected)


def member(name):
    member_names.append(name)
    return joined(name, f"p{len(member_names)}@example.com")


def screens(browser, name, width):
    """Plays two rounds in which everything has this name, and yields a tab at each screen and question that shows it."""
    host, guest, outsider, title = member(name), member(name), member("Cy"), name[:60]
    first = started_by(host, title, kind="challenge")
    code = code_of(host, first)
    join_round(guest, host, first)
    puzzle_id = posted_by(host, first, CORNERS_IN_3, title, allowance=1)
    hand_in(guest, puzzle_id, CORNERS_IN_3)
    with browser.tab(host, width) as hosts, browser.tab(guest, width) as guests, browser.tab(outsider, width) as outsiders:
        for path in ["/", "/account", f"/rounds/{first}/set", f"/puzzles/{puzzle_id}", f"/rounds/{first}"]:
            yield hosts.visit(path)
        yield hosts.click(f"Remove {name}", until="dialog[open]")
        yield hosts.visit(f"/rounds/{first}").click("Close the round", until="dialog[open]")
        yield guests.visit(f"/puzzles/{puzzle_id}")
        yield outsiders.visit(f"/join/{code}")

        close(host, first)
        yield guests.visit(f"/rounds/{first}")
        yield guests.visit(f"/puzzles/{puzzle_id}")
        yield outsiders.visit(f"/join/{code}")

        # They share this one's win, and it has a running score.
        second = played_again(host, first, title)
        for player in [host, guest]:
            posted_by(player, second, CORNERS_IN_3, title)
        close(host, second)
        yield guests.visit(f"/rounds/{second}").wait_for(".running-score")


def people_screen(browser, width):
    with browser.tab(signed_in("admin@example.com"), width) as tab:
        yield tab.visit("/people")


# ## Direction

def visible(name):
    return "".join(it for it in name if not it.isspace() and unicodedata.category(it) != "Cf")


def check_order(tab, names):
    """Along each line, the app's letters and the names have to follow one another from left to right."""
    for _, letters in itertools.groupby(tab.run(LETTERS, "body"), lambda it: it["paragraph"]):
        check_paragraph(list(letters), sorted(map(visible, names), key=len, reverse=True))


def check_paragraph(letters, longest_first):
    text, at, before = "".join(it["letter"] for it in letters), 0, []
    while at < len(text):
        name = next((it for it in longest_first if text.startswith(it, at)), text[at])
        piece = letters[at:at + len(name)]
        for one, other in itertools.product(before, piece):
            assert not on_one_line(one, other) or one["left"] < other["left"], ascii(text[max(at - 30, 0):at + 30])
        if name == visible(HEBREW):
            assert all(one["left"] > other["left"] for one, other in itertools.pairwise(piece)), ascii(text[at:at + 30])
        at, before = at + len(name), piece


def on_one_line(one, other):
    return one["top"] < (other["top"] + other["bottom"]) / 2 < one["bottom"]


def drawn_name(chance):
    """Letters of each direction, digits, brackets, separators, and every character that steers direction."""
    steering = "\u061c\u200e\u200f\u202a\u202b\u202c\u202d\u202e\u2066\u2067\u2068\u2069"
    pieces = chance.choices(steering + "Жשع\u0663\u06f37() \u2028\u2029", k=chance.randint(2, 9))
    pieces.insert(chance.randint(0, len(pieces)), chance.choice(["ЮЯ", "דן", "نور"]))
    return "".join(pieces)


def check_hebrew_host(browser):
    sarah = member("שרה")
    round_id = started_by(sarah, "Week 1")
    with browser.tab(sarah) as tab:
        tab.visit(f"/rounds/{round_id}")
        check_drawn(tab, "main hgroup p", f"Hosted by {'שרה'[::-1]} · 3 attempts at each puzzle")


def check_reversing_winner(browser):
    ann, cy = member("Ann"), member("Cy")
    for name in ["Bo\u202e", "Bo\u2069\u202e"]:
        bo = member(name)
        round_id = started_by(ann, "Week 1")
        for player in [cy, bo]:
            join_round(player, ann, round_id)
        posted_by(bo, round_id, CORNERS_IN_3, "Corners")
        assert bo.call("account/my_name") == name
        with browser.tab(ann) as tab:
            tab.visit(f"/rounds/{round_id}")
            tab.click("Close the round", until="dialog[open]")
            warning = "Still playing: Bo, Cy. Closing ends all attempts and reveals every method. It can't be undone."
            check_drawn(tab, "dialog[open] p", warning)
            tab.click("Close and reveal", until=".standings")
            check_drawn(tab, ".standings h2", "Bo wins the round")


def check_directions(browser):
    # The second tries to get out of any wrapping, in each way that there is.
    for name in [HEBREW, "Ю\u2069\u202eЯ\u2029\u202eЖ\u2067\u2067"]:
        for tab in screens(browser, name, 1280):
            check_order(tab, [name])

    # The closing warning has a full round's names in one sentence. Two nest deeper than Unicode allows.
    chance, host = random.Random(1), member("Ann")
    guests = ["דן" + "\u2067" * 98, "Я" + "\u202b" * 70 + "\u2067\u202eЮ"] + [drawn_name(chance) for _ in range(27)]
    round_id = started_by(host, "Week 1")
    for name in guests:
        join_round(member(name), host, round_id)
    with browser.tab(host) as tab:
        check_order(tab.visit(f"/rounds/{round_id}").click("Close the round", until="dialog[open]"), guests)
    for tab in people_screen(browser, 1280):
        check_order(tab, member_names)


# ## Width

# The page, and each box whose contents are wider than it is, apart from those that are meant to be unseen.
TOO_WIDE = """() => [...document.querySelectorAll("html, :is(main, dialog), :is(main, dialog) :not(svg *, .mat *, input)")]
  .filter(it => !it.closest(".sr-only") && it.clientWidth > 1)
  .filter(it => it.scrollWidth > it.clientWidth + 1 || it.getBoundingClientRect().right > innerWidth)
  .map(it => `${it.localName}.${it.className} ${it.scrollWidth}`)"""

WIDE_NAMES = [
    "W" * 100,
    "ש" * 100,
    "W" + "\u3000" * 49 + "\u00a0" * 49 + "W",  # spaces that hang past a line's end, or don't break
    "\u200d".join("\U0001f469" * 50),  # Unicode counts each of the last two as a single letter.
    "\u1100" + "\u115f" * 99,
]


def check_widths(browser):
    for tab in itertools.chain(*(screens(browser, name, 390) for name in WIDE_NAMES), people_screen(browser, 390)):
        too_wide = tab.run(TOO_WIDE)
        assert not too_wide, (tab.run("() => location.pathname"), ascii(tab.run("() => document.title")[:12]), too_wide)


os.environ.update(ADMIN_EMAIL="admin@example.com", ADMIN_PASSWORD="a-password")
let_play_go_first()
with running_server(), running_browser() as browser:
    check_hebrew_host(browser)
    check_reversing_winner(browser)
    check_directions(browser)
    check_widths(browser)
