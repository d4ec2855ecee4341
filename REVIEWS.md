# Reviews

## 2027-01-09, at 73b5987

**No bug was found.**

### What was tried

All of it was on the page in Chromium, apart from the counts over many seeds, which call the rules directly.

- 24 whole games of random clicks, at 1,280 and 360 pixels, with shuffles, few swaps or none, barred mates, and reloads during a week. The tallies, influences, verdicts, never-parted hens, headlines, mates, forecasts and stud book all agreed with a separate model. Mr. Tally laid the same eggs whatever was played.
- Double clicks and taps on the buttons that move the game on, Enter held down, a fifth mother, picking from a sorted notebook, and dragging by finger.
- Two tabs that watch or hatch at once, a frozen tab, going back to a page that was left, storage that fills and is freed, saves that are cut short or empty, and a killed browser.
- Widths from 320 to 1,920 pixels, a phone on its side, and dark mode.

### For the owner to decide

README.md names the first five, so they look deliberate. Each could still mislead a player or cost her something.

1. **A headline can name the wrong thief, when a pair was never parted.** Take seed 5 and the sample game's pens, but each week swap Clove with Basil's first companion (Sage, nobody, Ginger, then Ruby). The headline says "Sage steals the most (−0.6)." The same page of the stud book gives Basil and Clove "Together, −2.1 give or take 0.6", so by its own figures one of them is worse than Sage. With these pens, the pair outdoes a hen who "soothes" or "steals the most" in 52 seeds of 1,000. Should a headline say that it leaves hens out?
2. **A headline doesn't always use the ticket's words.** The sample game's Season 2 ends on "Iris and Misty have the lowest influence (−0.4), but the evidence is thin", where the ticket would have "steal the most". With seed 26, and Basil swapped with Clove after week 1 and nothing more, both are named as highest and as lowest, at 0.0. That one swap gives such a tie in 81 seeds of 1,000.
3. **A killed browser loses play without a word.** Three weeks were played in about eight seconds, and Chromium was killed. It reopened on Week 1, with no notice.
4. **A second press on Skip shuffles the pens.** A quick double click is ignored, but two clicks or taps 0.4 seconds apart regroup all twelve hens, and there's no undo. Likewise, if four mates are already chosen, two taps on "Choose their mates" 0.45 seconds apart hatch the chicks.
5. **No test compares a forecast with the chicks.** Over 300 games with all-new company and mothers picked by worth, forecasts ran about 0.1 too high, and typically missed a brood's real average by 0.3. From the second season on, the forecasts themselves average only +0.3 to +0.4. The real averages were converted from genes to eggs by a fitted scale, so these figures are rough.
6. **"Play again with a new flock" erases the stud book at one click,** though "Start over" asks first.
7. **On a touch screen 360 pixels wide, the notebook's table scrolls sideways by up to 12 pixels** while mothers are chosen. Every figure can still be read, and it fits at 375. The tests use a narrow window without touch, where it fits.

### What's called proved

In a scratch copy, all 107 claims still proved after `replay` was made to ignore the player's seatings and mates, and `Week.reseated_scene` to show the first pen's scenes in every pen while a week is watched. The committed code does both jobs correctly, and README.md now says that they're only tested.
