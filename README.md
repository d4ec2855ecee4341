# Breeding Good Neighbors

This is a game about breeding quail for the effect that they have on their companions. Your best layer may be the reason that everyone around her is miserable. You can count each hen's eggs, but her influence is hidden, so you regroup the flock to learn who soothes and who steals. Then you breed from the good neighbors, and try to beat Mr. Tally, who keeps the flock next door.

## How to run it

The game is a web page, written in Stet. Stet's pages are experimental, and this one has only been tried in Chromium. Run this command in the project's folder, and open the address that it prints.

    stet run

Every flock is drawn afresh, so your eggs will differ, but a new game always goes like this.

1. Press "Watch the week", and wait ten seconds or press "Skip". The page says "Week 2 of 4", and Basil's row in the notebook says "Can’t tell apart from Sage and Thyme".
2. Click Basil in the Orchard pen, and then Clove in the Pond pen. They trade places, and Orchard's sign says "Sage and Thyme have met".
3. Watch another week. Basil and Clove now have figures of their own, and the page says "10 hens have never been parted from a companion, so they can’t be told apart."

## How to play

1. **Watch a week.** Twelve hens live in four pens. Ruffles and sleepy stretches pass moods around each pen, and calm hens lay more. Any hen in a restless pen may ruffle, and any in a calm one may stretch, so a ruffle tells you about the pen, and not about the hen.
2. **Regroup.** Drag one hen onto another, pick two by click or keyboard, or shuffle. The notebook estimates who soothes and who steals, and a hen's name opens the evidence.
3. **Choose four mothers** after four weeks. Each founds a family of three daughters, who share a color.
4. **Choose their mates.** Every hen has a twin brother with her genes, so judge him by her row in the notebook. A mother may take any hen's twin outside her own family, and no cockerel serves more than two mothers.
5. **Go to the fair.** After four seasons, one week's eggs decide the ribbon and the medals. Only then do the family trees show what every hen was really like, parted or not. In yours, a dashed line runs to each brood from the hen whose twin fathered it.

That's enough to play. The rest of this section has the finer rules, and the known limits.

### The pens

Every hen starts a week rested, so she carries no mood to a new pen. She lays at most one egg a day, and the game's other numbers are made up. Dice choose who's seen to make each of a pen's gestures, and the faces follow from that. A hen's eggs appear at an even pace, since the days on which she really laid would hint at her influence.

A drag trades a hen only with the one who shows under the pointer when you let go, and that hen alone is lit up until then. If the buttons, the prompt or a notice cover her there, nobody moves, and Escape calls the drag off. The dragged hen stays with the pointer as the page scrolls, and a hen that you'd picked up by a click is put down.

Shuffle takes Skip's place when a week ends, so it ignores presses for half a second, unless you skipped. If you did, a second press can shuffle the pens, and there's no undo.

### The notebook

Influence is estimated only from weeks with different companions, and is measured against the average hen of that flock. A hen's verdict is "soothes" or "steals" exactly when her margin leaves out zero.

Once a week has been watched, a hen has a figure of her own exactly when she has been parted from every other. Otherwise the notebook names the hens that she has never left. Two such hens share a figure, which is measured against two average hens and gets no verdict. Three get no figure.

The family trees' real natures use one scale for all generations, so a hen who "steals" can turn out to have "Soothed". In one trial, that was true of the thief in 101 of 364 headlines after the first season.

### Headlines

Once a season's fourth week has been watched, a headline names the hens with the notebook's highest and lowest influence: "Quince soothes the most (+1.0). Thyme steals the most (−1.3)." It stays above the notebook's table until the chicks hatch, and at the top of that season's page in the stud book for good. It never changes, and the fair has none.

- It goes by the figures as shown, to the tenth, and names all who tie, in the flock's order. If every figure ties, the same hens are both highest and lowest.
- It leaves out hens with no figure of their own, though one of them may be better or worse than any who's named. It then begins "Of the 10 hens who can be told apart:", with the number that it covers, in neither verdict's color. If it would cover none, there's no headline.
- If the notebook doesn't give every hen in a sentence that verdict, the sentence reads "Iris and Misty have the lowest influence (−0.4), but the evidence is thin", in the color for unclear. If only some of a tie are in doubt, it ends "thin for Iris".

### Breeding

Families are in their mothers' order in the flock, whatever order you picked them in. While you choose mates, the cockerels take the pens' place. A barred cockerel stays in the list, and choosing him says why he's barred. Until you hatch the chicks you can change a mate, or go back to change mothers. Dropping a mother frees her mate, and the others keep theirs. If four mates are already chosen, a second press on "Choose their mates" hatches the chicks, unless it's a quick double click.

A forecast is the influence to expect of a brood, next to an average hen of its parents' flock. Sisters will differ, and it gets no verdict. It's the average of the figures for the mother and the cockerel's twin, to the nearest tenth, with halves rounded away from zero. If either has no figure of her own there's no forecast, unless those two are a never-parted pair, and then it's half of the pair's figure. It shows as soon as a mate is chosen, on each daughter's page, and in her row of the notebook until she has been watched.

Mr. Tally starts with the same hens as you, and keeps his four top layers. He gives each the twin of the next one in his flock's order, and the last gets the first's, even if they're sisters. You need no evidence to beat him. Breeding from the first hen of each family won the ribbon in 125 games of 150, but it never won gold.

### The stud book, saving and starting over

The stud book has a page for each season and the fair. A page has every finished week's pens, and what the notebook last said of each hen, with a never-parted pair's shared figure too. It has those hens' matings once they've hatched, so their daughters are on the next page. After the fair it adds each hen's real nature.

The game is saved in the browser as you go, and all your tabs share it. A move in another tab closes the stud book or a hen's page. If a tab has slept through moves in another, it drops your next move, says so, and catches up. A browser that's killed can lose the last minute of play, with no notice.

"Start over" and "Play again with a new flock" both ask first, and say that the stud book will go. "Play again?" goes away if another tab begins a game. "Start over?" stays open when another tab moves, and a yes then erases the newer game.

If the saved game can't be read, a new one takes its place, and a notice says so until you dismiss it or make a move. Either saves the new game, and keeps the old text in the browser under "quail.unread". Nothing on the page brings that text back.

A game that was saved before mates could be chosen still opens. Its matings were made as Mr. Tally makes his, and they stand even if they break today's rules. That earlier version can't read a game in which chosen mates have hatched, so a move there loses the game, even if you then return to this version.

### Large text and small screens

Text of up to 24 pixels never makes the page scroll sideways in a window of 360 pixels or more. The calendar and the buttons wrap, and show whole. The notebook moves below the pens when it needs the room, so from 1,280 pixels its verdicts and Worth are all in sight. Words inside a drawing, such as a hen's name tag, are sized with the drawing.

In a narrow window, a table or a family tree may scroll in its own box. On a touch screen 360 pixels wide, the notebook does so by up to 12 pixels while you choose mothers, even with the usual text. In high contrast, the calendar's finished weeks look like the rest, and with a dark theme the family tree's names are dark brown on black.

## What is proved, and what is only tested

The proofs are about the rules, and not the page. **That your moves reach those rules, and that the page shows their answers, is only tested.** That includes replaying your saved moves, which is how every seating, mother and mate gets into the game. Most of the proofs also take it that the code finishes without a panic.

| Subject | This is proved | This is only tested |
|-|-|-|
| Estimates | Two of a hen's weeks are compared once if her companions differed, and otherwise never. Every influence and margin comes from the changes in eggs and company between such weeks, and from the number of weeks. Whether a hen has a figure, whom she can't be told apart from, and her verdict all follow the rules above. | The arithmetic behind the figures agrees with a second, plain calculation. So does a hen's worth, which uses all her eggs. A pair's figure and margin are for the two together. |
| Watching | A week is acted out from an outline of the pen's gestures and mood and each hen's egg count. Making the outline leaves out who made each gesture, felt each mood or laid on each day. The acting follows the outline, and ends on the notebook's egg counts. | The outline is true to the week. On either side of the hedge, no gesture, face or timing of an egg picks the worse of two hens who laid alike more often than a coin would. One hen gestures at a time, and her companions' faces follow. |
| Moods | On both sides of the hedge, every gesture, mood and egg in a pen's week is the same whoever is in the other pens. Regrouping the other nine hens doesn't even change its luck. In the step that passes a mood on, a ruffle never calms and a stretch never upsets. | Each pen shows its own gestures and moods. Moods do spread, and change the laying. Each hen acts on her own genes, and lays in her own nest, within her daily limit. |
| Egg totals | A pen's total is the sum of its hens' eggs after every gesture, and in the notebook, where a hen's count is what's in her nest at the week's end. The flock's total is the sum of all twelve. After a regrouping, a pen still shows its eggs exactly when it has the same three hens, and each has her own beneath her. | The eggs shown during a week are that pen's. A hen's face moves with her when she changes perch. |
| Headlines | Whether a season has one, its figures, whom it names and in what order, whose evidence is thin, and how many hens it counts all follow the rules above. No later week or hatching alters it. | Its words and colors are right, and a count under twelve is shown. It waits until the week has been watched, and skips the fair. |
| Inheritance | In both flocks, every chick's genes are within a fixed distance of halfway between her parents'. That's as far as luck can take her, so it's wide: 110 points of influence, when the first flock spans 165, and 170 of laying, when it spans 390. | Each parent gives exactly half, and other hens give nothing. The luck leans neither way, and is the same whoever is chosen. |
| Mates | The mates that you've chosen always keep both rules. A choice is refused exactly when it would break one, and then changes nothing. Changing one mother's mate leaves the others alone. The couples are ready to hatch exactly when every mother has a mate. | The page hatches no other couples, and frees a dropped mother's mate. A save with barred mates can't be read. |
| Forecasts | A forecast is worked out as above, from the notebook alone, and lies between the two figures that it averages. If there's none, the hens who weren't parted are named. A hatched brood's comes from its own parents, in their own season's notebook. No forecast changes an estimate. | The forecast that shows while you choose is for that mother and mate. |
| Mr. Tally | His first flock and his pairings are as above. He keeps four different hens, and never passes over a hen for one who laid less. No seating, mother or mate that you choose changes his flock or his luck. | A tie goes to the hen who's first in his flock. |
| Starting over | That step runs only once you've said yes. This kind of claim is experimental in Stet. | Both buttons go through that step, and ask the right question. |

Dragging, large text, saving, the stud book, keeping the real natures hidden, the calendar, the medals and the game's balance are only tested. So is turning away a move from a tab that slept, though the compiler checks that no save can go round that check. That a week has all its gestures, and that an estimate is a finite number, is checked on every call. Tests read the figures, words and drawings back from the page, but they check a color by its class, and none judges how the pictures or the animations look.

**The margins' width is only measured.** Over 200 games of each kind, a hen's margin held the truth 86% to 90% of the time in the first flock, and 88% to 99% in later ones. A pair's held it about 96% of the time, and about one verdict in a hundred had the wrong sign. Other play can do worse, since the margins assume that a flock is about as varied as the first. With the two best and two worst hens as mothers, and one swap a season, they held 77% to 81% of the time in the fourth flock.

**No test checks how near the chicks come to a forecast.** In one rough trial of 300 games, forecasts ran about 0.1 too high, and typically missed a brood's real average by 0.3.

## For programmers

    stet run --watch    # serves the page, and rebuilds it as you edit
    stet test           # runs the tests, some of them in Chromium
    stet test --scripts # also tries large text, which needs Python
    stet prove          # proves the claims
    stet release        # writes the site to site/dist

The code is in site/src, and draws the page in HTML and SVG.

- **The rules** have no vars or views, and read best in this order: seating, genes, pen, scenes, week, evidence, fit, influence, standouts, flock, mating, forecast, game, medals and nature. Who really did what in a pen is private to pen.stet, so a view can't show it. The longer proofs are in site/src/proofs.
- **The state** of the game is in play.stet, and that of a drag is in hen_drag.stet.
- **The views** start at app.stet. They share names.stet and wording.stet for their words, hen_table.stet for the notebook's and the stud book's tables, and penned_quail.stet for a hen in either side's pens.
- **The styles** sit beside their views. site/style.css has the shared colors, and says what each breakpoint is for.
- **The tests** take their seatings from helpers.tests, their turns from sample_game.tests, and their steps on the page from page_helpers.tests. A page test can't set the size of the browser's text, so test/large_text.py drives Chromium itself.

A save is a seed and the player's turns, which are replayed. So a change to the simulation, or to the order in which it rolls its dice, changes the games that are under way. old_save.tests fails if that happens to the one whole game that it keeps, and package.stet rules out the dice that a later Stet may roll differently.

margins.tests measures the margins in all four seasons, after two, three and four weeks, against 400 more weeks of the same hens. Its kinds of game are two ways of choosing mothers by three of regrouping, with mates given as Mr. Tally gives them. It plays 50 of each, and asks for 83% for a hen, 90% for a pair, and at most two wrong signs in a hundred.

The page uses Stet's look, data table, dialogs, tabs, select, toasts, notices and icons, and the drag gesture from extra/sortable. It leaves these parts out.

- That package's board inserts a row into a list, but a pen always has three hens, so a move has to be a swap.
- A toast won't do for an unreadable save, whose notice has to cover nothing and go at the first move. Nor will it for a barred mate, since on a phone it covers the list that it's about.
- The stud book's pens have nothing to sort, so they're short lists and not data tables.
- extra/zoomable starts by fitting the whole family tree, whose names have to be legible at once.
- Every explanation is in sight, so there are no tooltips. The only shortcut is Escape, so it doesn't use the shortcuts widget.
