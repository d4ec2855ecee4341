# Reviews

## 2027-01-09, at 73b5987

**No bug was found.**

### What was tried

All of it was on the page in Chromium, apart from the counts over many seeds, which call the rules directly.

- 24 whole games of random clicks, at 1,280 and 360 pixels, with shuffles, few swaps or none, barred mates, and reloads during a week. The tallies, influences, verdicts, never-parted hens, headlines, mates, forecasts and stud book all agreed with a separate model. Mr. Tally laid the same eggs whatever was played.
- Double clicks and taps on the buttons that move the game on, Enter held down, a fifth mother, picking from a sorted notebook, and dragging by finger.
- Two tabs that watch or hatch at once, a frozen tab, going back to a page that was left, storage that fills and is freed, saves that are cut short or empty, and a killed browser.
- Widths from 320 to 1,920 pixels, a phone on its side, and dark mode.

### For the owner to decide

README.md names the first five, so they look deliberate. Each could still mislead a player or cost her something.

1. **A headline can name the wrong thief, when a pair was never parted.** Take seed 5 and the sample game's pens, but each week swap Clove with Basil's first companion (Sage, nobody, Ginger, then Ruby). The headline says "Sage steals the most (−0.6)." The same page of the stud book gives Basil and Clove "Together, −2.1 give or take 0.6", so by its own figures one of them is worse than Sage. With these pens, the pair outdoes a hen who "soothes" or "steals the most" in 52 seeds of 1,000. Should a headline say that it leaves hens out?
2. **A headline doesn't always use the ticket's words.** The sample game's Season 2 ends on "Iris and Misty have the lowest influence (−0.4), but the evidence is thin", where the ticket would have "steal the most". With seed 26, and Basil swapped with Clove after week 1 and nothing more, both are named as highest and as lowest, at 0.0. That one swap gives such a tie in 81 seeds of 1,000.
3. **A killed browser loses play without a word.** Three weeks were played in about eight seconds, and Chromium was killed. It reopened on Week 1, with no notice.
4. **A second press on Skip shuffles the pens.** A quick double click is ignored, but two clicks or taps 0.4 seconds apart regroup all twelve hens, and there's no undo. Likewise, if four mates are already chosen, two taps on "Choose their mates" 0.45 seconds apart hatch the chicks.
5. **No test compares a forecast with the chicks.** Over 300 games with all-new company and mothers picked by worth, forecasts ran about 0.1 too high, and typically missed a brood's real average by 0.3. From the second season on, the forecasts themselves average only +0.3 to +0.4. The real averages were converted from genes to eggs by a fitted scale, so these figures are rough.
6. **"Play again with a new flock" erases the stud book at one click,** though "Start over" asks first.
7. **On a touch screen 360 pixels wide, the notebook's table scrolls sideways by up to 12 pixels** while mothers are chosen. Every figure can still be read, and it fits at 375. The tests use a narrow window without touch, where it fits.

### What's called proved

In a scratch copy, all 107 claims still proved after `replay` was made to ignore the player's seatings and mates, and `Week.reseated_scene` to show the first pen's scenes in every pen while a week is watched. The committed code does both jobs correctly, and README.md now says that they're only tested.

## 2027-01-09, a second review, at 08d3c6e

**Two small bugs were found, both in dragging a hen.** Each trades her with a hen that the player didn't drop her on. The trade is saved, but she can put it right if she notices before the week starts. No wrong figure was found.

### Bugs

Both start at Week 2 of a new game, with the families still in their own pens and the page scrolled to its top. Both were seen in Chromium, in the site that `stet release` writes.

1. **After a scroll, a dragged hen trades with the wrong hen.**
   - Input: in a window of 1,024 by 600, where Bramble and Meadow's hens are out of sight, drag Basil onto Clove with the mouse. Keep the button down and the mouse still, and turn the wheel three notches (360 pixels), so that the pointer is on Fig. Let go.
   - Right answer: Basil trades with Fig, since that's the hen she was dropped on. README.md says "Drag one hen onto another".
   - What it did: Basil slid away from the pointer as the page scrolled, was still over Clove two seconds later, and traded with her. The same happens at 900 by 600 and 1,280 by 500. If the mouse moves even one pixel after the scroll, she trades with Fig.
2. **A hen who's dropped on the buttons trades with a hen hidden behind them.**
   - Input: on a touch screen of 360 by 640, where only Orchard's hens are in sight, hold Basil and drag her straight down to 10 pixels from the bottom, as if to reach the other pens. Wait, and lift the finger, which is on Shuffle.
   - Right answer: nobody moves, as with any other drag that misses.
   - What it did: the page didn't scroll, and Basil traded with Clove, who was behind the bar of buttons. A mouse does the same through the prompt, once the page has scrolled under it.

### What was tried

This review kept to what the first one doesn't list. All of it was on the page in Chromium, apart from the counts over many seeds, which call the rules directly.

- The released site: the whole sample game by keyboard alone, which gave the ticket's headlines and ended 61 to 40. Typing in a list of mates, and every sort of a notebook with a never-parted pair.
- Dragging with the wheel, to the screen's edge and with two fingers, and slow taps.
- The stud book, a hen's page and "Start over?" left open as a week or the fair ends. The fair's Skip at seven sizes of touch screen, scrolled and not, where a late press never lands on "Play again".
- Storage that's blocked or cleared, and two unreadable saves in a row, which are both kept. A tab of the version before mates (394806e) left open beside this one, which can't overwrite the newer game. A rollback to that version.
- Large text, high contrast and reduced motion.
- The margins, which README.md says can do worse in other play: 150 games for each of five ways of regrouping and four of choosing mothers, with mates given as Mr. Tally gives them. At a season's end they held 87% to 96% of the time, and at most about one verdict in a hundred had the wrong sign.

### For the owner to decide

The first review's seven points still stand, as the code hasn't changed.

1. **A headline's thief often turns out to have "Soothed".** With all-new company and mothers picked by worth, 101 of the 364 headlines that said "steals the most" in seasons 2 to 4 named a hen whose Real nature is "Soothed" or "Soothed a lot". Her row then reads like "−0.6 give or take 0.4, steals", beside "Soothed". The two use different yardsticks, and a note under the table says so, but the headline is sixteen pens above that note.
2. **A rollback costs a player her game, even once it's undone.** README.md says that the version before mates can't read a newer save. That version gave its notice, and one Shuffle put the game aside. Back on this version, the page opened on Season 1, Week 1, with no notice. The game was still under "quail.unread", but nothing on the page offers it back.
3. **The ribbon takes no evidence to win.** Breeding from the first hen of each family, whatever the notebook says, beat Mr. Tally in 125 games of 150. It never won gold, which all-new company and mothers picked by worth won in 97. A comment in medals.stet expects this, but the fair's largest words are still "You win".
4. **Large text hides Worth.** With the browser's text at 24 pixels, in a window of 1,280 by 720, the notebook cuts off the verdicts, and Worth is out of sight to the side. On a phone 360 pixels wide, the whole page overflows, to 411 pixels.
5. **In high contrast, the calendar's done weeks look like the rest,** and with a dark theme the family tree's names are dark brown on black.
