# Breeding Good Neighbors

A game about breeding quail for the effect that they have on their companions. Your best layer may be the reason that everyone around her is miserable.

    stet run --watch    # serves the page, and prints its address
    stet test           # runs the tests, some of them in Chromium
    stet test --scripts # also tries large text, which needs Python
    stet release        # writes the site to site/dist

It's HTML and SVG, written in Stet. Stet's pages are experimental, and this one has only been tried in Chromium.

## How to play

1. **Watch a week.** Twelve hens live in four pens. Ruffles and sleepy stretches pass moods around each pen, and calm hens lay more. Any hen in a restless pen may ruffle, and any in a calm one may stretch, so a ruffle tells you about the pen, and not about the hen.
2. **Regroup.** Drag one hen onto another, pick two by click or keyboard, or shuffle. The notebook estimates who soothes and who steals, and a hen's name opens the evidence.
3. **Choose four mothers,** after four weeks. Each founds a family of three daughters. Your neighbor, Mr. Tally, keeps his four top layers.
4. **Choose their mates.** Every hen has a twin brother with her genes, who's known only by her row in the notebook. A mother may take any hen's twin outside her own family, which is the three of her color, and no cockerel serves more than two mothers. Until you hatch the chicks you can change a mate, or go back and change mothers. Dropping a mother frees her mate, and the others keep theirs.
5. **Go to the fair.** After four seasons, one week's eggs decide the ribbon and the medals. Then the family trees show what every hen was really like. In yours, a dashed line runs to each brood from the hen whose twin fathered it.

**A drag** trades a hen only with the one who shows under the pointer when you let go, and that hen alone is lit up until then. If the buttons, the prompt or a notice cover her there, nobody moves, and Escape calls the drag off. The dragged hen stays with the pointer as the page scrolls, and a hen that you'd picked up by a click is put down.

**A headline** names the hens with the notebook's highest and lowest influence, once a season's fourth week has been watched: "Quince soothes the most (+1.0). Thyme steals the most (−1.3)." It goes by the figures as shown, to the tenth, and names all who tie, in the flock's order. Hens who were never parted have no figures of their own, and one of them may be better or worse than any who's named. So a headline that leaves hens out begins with the number that it covers, in neither verdict's color: "Of the 10 hens who can be told apart:". If it would cover none, there's no headline. A headline is above the notebook's table until the chicks hatch, and at the top of that season's page in the stud book for good. The fair has none.

**A forecast** is the influence to expect of a brood, next to an average hen of its parents' flock. Sisters will differ, and it gets no verdict. It's the average of the notebook's figures for the mother and the cockerel's twin, to the nearest tenth, with halves rounded away from zero. If either has no figure of her own there's no forecast, unless those two are a never-parted pair, and then it's half of the pair's figure. It shows as soon as a mate is chosen, on each daughter's page, and in her row of the notebook until she has been watched.

**The stud book** keeps each season and the fair: every finished week's pens, what the notebook last said of each hen, and the matings once they've hatched. After the fair it adds each hen's real nature. It goes with the game, so "Start over" and "Play again with a new flock" both say so and ask first. If another tab begins a game while you're asked about playing again, the question goes. "Start over?" stays open when another tab moves, and a yes then erases the newer game.

**Large text,** of up to 24 pixels, never makes the page scroll sideways in a window of 360 pixels or more. The calendar and the buttons wrap, and show whole. The notebook moves below the pens when it needs the room, so from 1,280 pixels its verdicts and Worth are all in sight. In a narrow window, a table or a family tree may scroll in its own box. Words inside a drawing, such as a hen's name tag, are sized with the drawing.

The game is saved in the browser as you go, and all your tabs share it. If a tab has slept through moves in another, it drops your next move, says so, and catches up. A browser that's killed can lose the last minute of play.

If the saved game can't be read, a new one takes its place, and a notice says so until you dismiss it or make a move. Either saves the new game, and keeps the old text in the browser under "quail.unread".

## The rules that it keeps

The proofs are about the rules, and not the page. **That your moves reach those rules, and that the page shows their answers, is only tested.** That includes replaying your saved moves, which is how every seating, mother and mate gets into the game. Most of the proofs also take it that the code finishes without a panic.

| Rule | Proved | Only tested |
|-|-|-|
| Influence is estimated only from weeks with different companions. | Two of a hen's weeks are compared once if her companions differed, and otherwise never. Every influence and margin comes from the changes in eggs and company between such weeks, and from the number of weeks. | The arithmetic that turns those changes into figures, and a hen's worth, which uses all her eggs. Both are checked against a second, plain calculation. |
| Hens who are never parted can't be told apart. | Once a week has been watched, a hen has a figure of her own exactly when she has been parted from every other. Otherwise the notebook names just the hens that she has never left. Two such hens share a figure, and three get none. | That a pair's figure and margin are for the two together. |
| Apart from her egg count, watching a pen doesn't tell its hens apart. | A week is acted out from an outline, which has the pen's gestures and mood and each hen's egg count. The step that makes the outline leaves out who made each gesture, felt each mood or laid on each day. The acting follows the outline's gestures and mood, and ends on the notebook's egg counts. | That the outline is true to the week. That no gesture, face or timing of an egg picks the worse of two hens who laid alike more often than a coin would, on either side of the hedge. That one hen gestures at a time, and her companions' faces follow. |
| Moods pass only within a pen. | On both sides of the hedge, every gesture, mood and egg in a pen's week is the same whoever is in the other pens. Regrouping the other nine hens doesn't even change its luck. In the step that passes a mood on, a ruffle never calms and a stretch never upsets. | That each pen shows its own gestures and moods. That moods do spread, and change the laying. That each hen acts on her own genes, and lays in her own nest, at most once a day. |
| A pen's total is the sum of its hens' eggs. | It holds after every gesture, and in the notebook, where a hen's count is what's in her nest at the week's end. The flock's total is the sum of all twelve. After a regrouping, a pen still shows its eggs exactly when it has the same three hens, and each has her own beneath her. | That the eggs shown during a week are that pen's. That a hen's face moves with her when she changes perch. |
| Chosen families are bred onward. | In both flocks, every chick's genes are within a fixed distance of halfway between her parents'. That distance is as far as luck can take her, so it's wide: 110 points of influence, when the whole first flock spans 165, and 170 of laying, when it spans 390. | That each parent gives exactly half, and other hens give nothing. That the luck leans neither way, and is the same whoever is chosen. |
| No mother takes a cockerel of her own family, and none fathers more than two broods. | The mates that you've chosen always keep both rules. A choice is refused exactly when it would break one, and then changes nothing. Changing one mother's mate leaves the others alone. The four couples are ready to hatch exactly when every mother has a mate. | That the page hatches no other couples, that dropping a mother frees her mate, and that a save with barred mates can't be read. Matings saved before mates could be chosen needn't keep these rules. |
| A forecast comes from the notebook alone. | It's worked out as "How to play" says, and lies between the two figures that it averages. If there's none, the hens who weren't parted are named. A hatched brood's forecast comes from its own parents, in their own season's notebook. No forecast changes an estimate. | That the forecast shown while you choose is for that mother and mate. No test checks how near the chicks come to it. |
| The neighbor selects on each hen's own eggs alone. | He starts with the same hens as you, always keeps four different ones, and never passes over a hen for one who laid less. He gives each mother the next one's twin. No seating, mother or mate that you choose changes his flock or his luck. | Who wins a tie. |
| Nobody is accused on thin evidence. | A hen's verdict is "soothes" or "steals" exactly when her margin leaves out zero. A headline counts a hen's evidence as thin exactly when she lacks the verdict for her sentence. | That the margins are wide enough, as described below. That the headline then says "the evidence is thin". |
| A headline's figures are the notebook's own, and never change. | They're the highest and lowest among hens with figures of their own, and everyone who ties is named, in the flock's order. The hens with such figures are counted, and the count is twelve exactly when nobody is left out. A season has a headline exactly when it's finished and some hen has her own figure. No later week or hatching changes it. | The words and colors, that a count under twelve is shown, that a week isn't counted until it has been watched, and that the fair has none. |

The step that starts over is proved to run only once you've said yes, by a kind of claim that's experimental in Stet. That both buttons go through it, and what they ask, is only tested. So are dragging, large text, saving, the stud book, keeping the real natures hidden until the fair is over, the calendar, the medals and the game's balance, and so is turning away a move from a tab that slept, though the compiler checks that no save can go round that check. That a week has all its gestures, and that an estimate is a finite number, is checked on every call.

**The margins** are measured in all four seasons, after two, three and four weeks, for two ways of choosing mothers and three of regrouping, with mates given as Mr. Tally gives them. The truth comes from 400 more weeks of the same hens. Over 200 games of each kind, a hen's margin held it 86% to 90% of the time in the first flock, and 88% to 99% in later ones. A pair's held it about 96% of the time, and about one verdict in a hundred had the wrong sign. The test plays 50 games of each kind, and asks for 83% for a hen, 90% for a pair, and at most two wrong signs in a hundred. Other play can do worse, since the margins assume that a flock is about as varied as the first. With the two best and two worst hens as mothers, and one swap a season, they held 77% to 81% of the time in the fourth flock.

**The figures and drawings** are read back from the page: the pens' tallies, eggs and moods, the hens' colors, the notebook's figures, dots, bars and headings, a hen's page, the chart's dots and lines, the headlines, the mates and forecasts, hatching day, the stud book, the fair, and every hen and line in the family trees. A color is checked by its class, and no test judges how the pictures or the animations look.

## Choices where the brief is silent

- Families are in their mothers' order in the flock, whatever order you picked them in.
- Mr. Tally gives each mother the twin of the next one in his flock's order, and the last gets the first's, even if they're sisters. Your matings were made that way before you could choose them, and those in a saved game stand.
- The cockerels take the pens' place on the page while you choose mates, and the mothers can't be changed until you go back. A barred cockerel stays in the list, and choosing him says why he's barred.
- A headline accuses nobody on thin evidence either. If the notebook doesn't give every hen in a sentence that verdict, it reads "Iris and Misty have the lowest influence (−0.4), but the evidence is thin", in the color for unclear. If only some of a tie are in doubt, it ends "thin for Iris".
- The stud book gives a never-parted pair's shared figure too, since a forecast may come from it.
- A season's page in the stud book has the matings of its own hens, so their daughters are on the next page. A move in another tab closes the book, as it does a hen's page.
- A week is acted out from its outline. Dice choose who's seen to make each of the pen's gestures, and the faces follow from that. A hen's eggs appear at an even pace, since even the days on which she really laid hint at her influence.
- The family trees show every hen's real influence, parted or not, since by then there's no choice left to make.
- Every hen starts a week rested, so a hen who's moved carries no mood out of her pen.
- The notebook measures influence against the average hen of that flock, since regrouping can show no more. A pair is measured against two average hens, and gets no verdict. The family trees use one scale for all generations.
- Shuffle takes Skip's place when a week ends, so it ignores presses for half a second, unless you skipped.
- A hen lays at most one egg a day. The other numbers are made up.

## Known limits

- There's no undo. A second press on Skip can land on Shuffle, and a second on "Choose their mates" hatches the chicks if four mates are already chosen. Only a quick double click is ignored.
- A headline can name the same hens as both highest and lowest, if all the figures tie.
- A hen who "steals" can turn out to have "Soothed", since the notebook and the real natures use different scales. In one trial, that was so for 101 of the 364 headlines that named a thief after the first season.
- In a trial of 300 games, forecasts ran about 0.1 too high, and typically missed a brood's real average by 0.3. Those figures are rough.
- The ribbon takes no evidence to win. Breeding from the first hen of each family won it in 125 games of 150, though it never won gold.
- The page doesn't say when a killed browser has lost some play.
- Nothing on the page brings back a save that was put aside as unreadable, even by an earlier version.
- On a touch screen 360 pixels wide, the notebook scrolls sideways by up to 12 pixels while you choose mothers, even at the usual size of text.
- In high contrast, the calendar's finished weeks look like the rest, and with a dark theme the family tree's names are dark brown on black.

## The code

It's all in site/src. The rules have no vars or views, and read best in this order: seating, genes, pen, scenes, week, evidence, fit, influence, standouts, flock, mating, forecast, game and medals. play.stet has the state, and the rest are words and views. Who really did what in a pen is private to pen.stet, so a view can't show it. The longer proofs are in site/src/proofs. A page test can't set the size of the browser's text, so test/large_text.py drives Chromium itself.

A save is a seed and the player's turns, which are replayed. So a change to the simulation, or to the order in which it rolls its dice, changes the games that are under way. old_save.tests fails if that happens to one whole game that the first version saved, and package.stet rules out the dice that a later Stet may roll differently. A save from before mates could be chosen has turns with only mothers, which are replayed as they were. That version can't read a game once chosen mates have hatched in it.

It uses Stet's look, data table, dialogs, tabs, select, toasts, notices and icons, and the drag gesture from extra/sortable. It leaves that package's board, which inserts a row into a list, because a pen always has three hens and a move has to be a swap. The notice of an unreadable save isn't a toast, since it has to cover nothing and go at the first move. Nor is the reason for a barred mate, since on a phone a toast covers the list that it's about. The stud book's pens are short lists, as they have nothing to sort. It leaves extra/zoomable, which starts by fitting the whole family tree, when its names have to be legible at once. It leaves tooltips, since every explanation is in sight, and shortcuts, since the only one is Escape.
