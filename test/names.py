#!/usr/bin/env python3
"""Reads back where Chromium draws each letter around an awkward name."""
from built_server import joined, running_server
from chromium import running_browser

A = [{"fold": ["left", 2]}, {"fold": ["top", 2]}, {"punch": [1, 1]}]

# The letters that take up room, in the order that they're written, each with its box and its paragraph's number.
LETTERS = """selector => {
  const letters = [], paragraphs = [], range = new Range
  const texts = document.createTreeWalker(document.querySelector(selector), NodeFilter.SHOW_TEXT)
  for (let node; node = texts.nextNode();) {
    let block = node.parentElement, at = 0
    if (block.closest(".avatar")) continue
    while (getComputedStyle(block).display == "inline") block = block.parentElement
    if (!paragraphs.includes(block)) paragraphs.push(block)
    for (const letter of node.data) {
      range.setStart(node, at)
      range.setEnd(node, at += letter.length)
      const { left, right, top, bottom } = range.getBoundingClientRect()
      if (right > left && !/[\\s\\p{Cf}]/u.test(letter)) {
        letters.push({ letter, left, right, top, bottom, paragraph: paragraphs.indexOf(block) })
      }
    }
  }
  return letters
}"""


def check_drawn(tab, selector, expected):
    """An element's letters, from left to right and line by line, have to be those of `expected`."""
    letters = sorted(tab.run(LETTERS, selector), key=lambda it: (round(it["bottom"] / 8), it["left"]))
    drawn = "".join(it["letter"] for it in letters)
    assert drawn == expected.replace(" ", ""), (drawn, expected)


def start_round(host, title, kind="classic"):
    round_id = host.call("rounds/start", settings=dict(title=title, attempt_limit=3, kind=kind))
    return round_id, host.call("rounds/show", id=round_id)["invitation"]


def check_hebrew_host(browser):
    sarah = joined("שרה", "sarah@example.com")
    round_id, _ = start_round(sarah, "Week 1")
    with browser.tab(sarah) as tab:
        tab.visit(f"/rounds/{round_id}")
        check_drawn(tab, "main hgroup p", f"Hosted by {'שרה'[::-1]} · 3 attempts at each puzzle")


def check_reversing_winner(browser):
    ann, cy = joined("Ann", "ann@example.com"), joined("Cy", "cy@example.com")
    for n, name in enumerate(["Bo\u202e", "Bo\u2069\u202e"]):
        bo = joined(name, f"bo{n}@example.com")
        round_id, code = start_round(ann, "Week 1")
        for player in [cy, bo]:
            player.call("players/join", code=code)
        bo.call("puzzles/post", round_id=round_id, design=dict(size=4, color="sky", steps=A), title="Corners")
        assert bo.call("account/my_name") == name
        with browser.tab(ann) as tab:
            tab.visit(f"/rounds/{round_id}")
            tab.click("Close the round", until="dialog[open]")
            warning = "Still playing: Bo, Cy. Closing ends all attempts and reveals every method. It can't be undone."
            check_drawn(tab, "dialog[open] p", warning)
            tab.click("Close and reveal", until=".standings")
            check_drawn(tab, ".standings h2", "Bo wins the round")


with running_server(), running_browser() as browser:
    check_hebrew_host(browser)
    check_reversing_winner(browser)
