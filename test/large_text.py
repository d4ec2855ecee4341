#!/usr/bin/env python3
"""With the browser's text at up to 24 pixels, nothing that a player needs is cut off."""
import os
import sys
from concurrent.futures import ThreadPoolExecutor

sys.dont_write_bytecode = True
from chromium import Tab

# The sample game, as in sample_game.tests.
ROTATION = [
    [0, 1, 2, 3, 4, 5, 6, 7, 8, 9, 10, 11],
    [0, 3, 6, 1, 4, 9, 2, 7, 10, 5, 8, 11],
    [0, 4, 7, 1, 6, 11, 2, 5, 9, 3, 8, 10],
    [0, 8, 9, 1, 3, 7, 2, 4, 11, 5, 6, 10],
]
SEATINGS = [{"seats": [hens.index(hen) for hen in range(12)], "hens": hens} for hens in ROTATION]
MOTHERS = [1, 4, 8, 11]
SEASON = [{"week": it} for it in SEATINGS] + [{"hatch": {"mothers": MOTHERS, "mates": [4, 8, 11, 1]}}]


def game(turns, **rest):
    return {"seed": 3, "turns": (SEASON * 5)[:turns], "seating": SEATINGS[0], **rest}


# Lists the matches that run out of the window, out of a box that they're in, or out of themselves.
CUT_OFF = """async selector => {
  // An open list finds its place in the frames after a resize, so long as its button is in sight.
  const opener = document.querySelector("[aria-expanded=true]")
  opener?.scrollIntoView({ block: "center" })
  for (let frame = 0; opener && frame < 3; frame++) await new Promise(requestAnimationFrame)

  const is_cut_off = element => {
    const { left, right } = element.getBoundingClientRect()
    if (left < -0.5 || right > document.documentElement.clientWidth + 0.5) return true
    if (element.scrollWidth > element.clientWidth + 1) return true
    for (let box = element; box != document.body; box = box.parentElement) {
      const [edges, style] = [box.getBoundingClientRect(), getComputedStyle(box)]
      if (style.overflowX != "visible" && (left < edges.left - 1 || right > edges.right + 1)) return true
      if (style.position == "fixed") break
    }
    return false
  }

  const shown = [...document.querySelectorAll(selector)].filter(it => it.checkVisibility())
  if (shown.length == 0) return [`nothing matches ${selector}`]
  return shown.filter(is_cut_off).map(it => it.textContent.trim().slice(0, 24))
}"""

# A layout has least room in the narrowest window that gets it, just past one of the style sheets'
# breakpoints. This gives those widths, in pixels.
TIGHTEST_WIDTHS = """(() => {
  const conditions = rules => [...rules].flatMap(it => [it.media?.mediaText, ...conditions(it.cssRules ?? [])])
  const em = parseFloat(getComputedStyle(document.documentElement).fontSize)
  const all = [...document.styleSheets].flatMap(it => conditions(it.cssRules)).join(" ")
  return [...all.matchAll(/([0-9.]+)(px|r?em)/g)]
    .map(([, number, unit]) => Math.floor(number * (unit == "px" ? 1 : em)) + 1)
})()"""

# Lists what would be behind the buttons along the bottom, once the page is scrolled to its end.
BEHIND_THE_BAR = """(() => {
  const bar = document.querySelector(".prompt .buttons")
  if (bar == null || getComputedStyle(bar).position != "fixed") return []
  scrollTo(0, document.documentElement.scrollHeight)
  return [...document.querySelectorAll(".farm, .notices, .toasts button")]
    .filter(it => it.getBoundingClientRect().bottom > bar.getBoundingClientRect().top)
    .map(it => it.className)
})()"""

SMALLEST_TEXT = """Math.min(...[...document.querySelectorAll(".calendar li, .buttons button, .verdict, .worth")]
  .map(it => parseFloat(getComputedStyle(it).fontSize)))"""

# Each screen has a save, what to press, and something that shows once it's there.
MATES = {"chosen": [{1: 4, 4: 11, 8: 2, 11: 1}.get(hen) for hen in range(12)]}
PAIRING = game(4, picks=MOTHERS, is_pairing=True, mates=MATES)
SCREENS = {
    "a save that can't be read": ("nonsense", [], ".lost-save"),
    "week 2": (game(1), [], ".tangled"),
    "a week under way": (game(1), ["Watch the week"], ".days"),
    "a fifth mother": (game(4, picks=MOTHERS), ["Breed from Basil"], ".toasts button"),
    "the mates": (PAIRING, [], ".nests .forecast"),
    "the list of cockerels": (PAIRING, ["Mate for Ginger"], "[role=option]"),
    "hatching day": (PAIRING, ["Hatch their chicks"], ".hatching"),
    "a new flock's forecasts": (game(5), [], ".unwatched i"),
    "a hen's page": (game(9), ["Daisy"], "dialog li"),
    "the help": (game(1), ["How to play"], "dialog ol"),
    "the results": (game(21), [], ".finale"),
    "playing again": (game(21), ["Play again with a new flock"], "dialog"),
    "the stud book": (game(21), ["Stud book", "Season 1"], ".matings"),
}

faults = []


def expect_whole(tab, situation, selector):
    found = tab.run(f"({CUT_OFF})({selector!r})")
    if tab.run("document.documentElement.scrollWidth > document.documentElement.clientWidth"):
        found.append("the page, which scrolls sideways")
    if found:
        faults.append(f"{situation}, these are cut off: {found}")


def check_the_notebook_on_a_laptop(tab):
    tab.set_text_size(24)
    tab.resize(1280, 720)
    tab.open_game(game(4))
    assert tab.run("document.querySelectorAll('.verdict')[11].textContent") == "+1.0 soothes"
    expect_whole(tab, "on a laptop", ".notebook, th, td")


def check_the_bars_on_a_phone(tab):
    tab.set_text_size(24)
    tab.resize(360, 740)
    for save in [game(1), game(4), game(4, picks=MOTHERS, is_pairing=True), game(21)]:
        tab.open_game(save)
        situation = f"on a phone after {len(save['turns'])} turns"
        expect_whole(tab, situation, ".calendar li, .masthead button, .prompt button")


def check_every_width(tab, situation, text_size):
    for width in sorted({360, 1280, *(it for it in tab.run(TIGHTEST_WIDTHS) if it > 360)}):
        tab.resize(width, 720)
        where = f"in {situation}, {width} wide"

        # The smallest of these, the calendar, is 0.78 of the size that was asked for.
        if tab.run(SMALLEST_TEXT) < 0.779 * text_size:
            faults.append(f"{where}, some text has shrunk")

        # In a narrow window, a table may scroll in its own box.
        expect_whole(tab, where, ".calendar li, dialog, button:not(table *), .days li")
        if width >= 1280 and tab.run("document.querySelector('table') != null"):
            expect_whole(tab, where, "th, td")
        if hidden := tab.run(BEHIND_THE_BAR):
            faults.append(f"{where}, these are behind the buttons: {hidden}")


def check_every_screen(tab, text_size, has_touch):
    tab.set_text_size(text_size)
    tab.send("Emulation.setTouchEmulationEnabled", enabled=has_touch)
    for name, (save, presses, sign) in SCREENS.items():
        tab.resize(360, 720)
        tab.open_game(save)
        for label in presses:
            tab.click(label)
        tab.wait_for(sign)
        check_every_width(tab, f"{name}, with text at {text_size}", text_size)

    tab.open_game(game(1))
    tab.run("Storage.prototype.setItem = () => { throw new DOMException('', 'QuotaExceededError') }")
    tab.click("Shuffle")
    tab.wait_for(".notices")
    check_every_width(tab, f"full storage, with text at {text_size}", text_size)


def run(check, *settings):
    with Tab(os.environ["SITE"]) as tab:
        # Otherwise the hens would still be walking to their places after a resize.
        still = {"name": "prefers-reduced-motion", "value": "reduce"}
        tab.send("Emulation.setEmulatedMedia", features=[still])
        check(tab, *settings)


CHECKS = [
    (check_every_screen, 16, True),
    (check_every_screen, 20, False),
    (check_every_screen, 24, False),
    (check_every_screen, 24, True),
    (check_the_notebook_on_a_laptop,),
    (check_the_bars_on_a_phone,),
]

with ThreadPoolExecutor(4) as browsers:
    list(browsers.map(lambda it: run(*it), CHECKS))

sys.exit("\n".join(sorted(faults)) or None)
