#!/usr/bin/env python3
"""With the browser's text at up to 24 pixels, nothing that a player needs is cut off."""
import os
import sys

sys.dont_write_bytecode = True
from chromium import Tab

# The sample game, as in page_helpers.tests.
ROTATION = [
    [0, 1, 2, 3, 4, 5, 6, 7, 8, 9, 10, 11],
    [0, 3, 6, 1, 4, 9, 2, 7, 10, 5, 8, 11],
    [0, 4, 7, 1, 6, 11, 2, 5, 9, 3, 8, 10],
    [0, 8, 9, 1, 3, 7, 2, 4, 11, 5, 6, 10],
]
SEATINGS = [{"seats": [hens.index(hen) for hen in range(12)], "hens": hens} for hens in ROTATION]
MOTHERS = [1, 4, 8, 11]
SEASON = [{"week": it} for it in SEATINGS] + [{"hatch": {"mothers": MOTHERS, "mates": [4, 8, 11, 1]}}]


def game(turns, **rest):
    return {"seed": 3, "turns": (SEASON * 5)[:turns], "seating": SEATINGS[0], **rest}


# Lists the matches that run out of the window, out of a box that they're in, or out of themselves.
CUT_OFF = """selector => {
  const is_cut_off = element => {
    const { left, right } = element.getBoundingClientRect()
    if (left < -0.5 || right > document.documentElement.clientWidth + 0.5) return true
    if (element.scrollWidth > element.clientWidth + 1) return true
    for (let box = element; box != document.body; box = box.parentElement) {
      const [edges, style] = [box.getBoundingClientRect(), getComputedStyle(box)]
      if (style.overflowX != "visible" && (left < edges.left - 1 || right > edges.right + 1)) return true
      if (style.position == "fixed") break
    }
    return false
  }

  const shown = [...document.querySelectorAll(selector)].filter(it => it.checkVisibility())
  if (shown.length == 0) return [`nothing matches ${selector}`]
  return shown.filter(is_cut_off).map(it => it.textContent.trim().slice(0, 24))
}"""

faults = []


def expect_whole(tab, situation, selector):
    found = tab.run(f"({CUT_OFF})({selector!r})")
    if tab.run("document.documentElement.scrollWidth > document.documentElement.clientWidth"):
        found.append("the page, which scrolls sideways")
    if found:
        faults.append(f"{situation}, these are cut off: {found}")


def check_the_notebook_on_a_laptop(tab):
    tab.set_text_size(24)
    tab.resize(1280, 720)
    tab.open_game(game(4))
    assert tab.run("document.querySelectorAll('.verdict')[11].textContent") == "+1.0 soothes"
    expect_whole(tab, "on a laptop", ".notebook, .verdict, .worth")


def check_the_bars_on_a_phone(tab):
    tab.set_text_size(24)
    tab.resize(360, 740)
    for save in [game(1), game(4), game(4, picks=MOTHERS, is_pairing=True), game(21)]:
        tab.open_game(save)
        situation = f"on a phone after {len(save['turns'])} turns"
        expect_whole(tab, situation, ".calendar li, .masthead button, .prompt button")


with Tab(os.environ["SITE"]) as tab:
    check_the_notebook_on_a_laptop(tab)
    check_the_bars_on_a_phone(tab)

sys.exit("\n".join(faults) or None)
