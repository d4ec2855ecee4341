# Breeding Good Neighbors

A game about breeding quail for the effect that they have on their companions. Your best layer may be the reason that everyone around her is miserable.

    stet run --watch    # serves the page, and prints its address
    stet test           # runs the tests, some of them in Chromium
    stet release        # writes the site to site/dist

It's HTML and SVG, written in Stet. Stet's pages are experimental, and this one has only been tried in Chromium.

## How to play

1. **Watch a week.** Twelve hens live in four pens. Ruffles and sleepy stretches pass moods around each pen, and calm hens lay more.
2. **Regroup.** Drag one hen onto another, pick two by click or keyboard, or shuffle. The notebook estimates who soothes and who steals, and a hen's name opens the evidence.
3. **Breed.** After four weeks, choose four hens. Each founds a family of three daughters. Your neighbor, Mr. Tally, keeps his four top layers.
4. **Go to the fair.** After four seasons, one week's eggs decide the ribbon and the medals. Then the family trees show what every hen was really like.

The game is saved in the browser as you go.

## The rules that it keeps

| Rule | Proved | Only tested |
|-|-|-|
| Influence is estimated only from weeks with different companions. | Each comparison is two recorded weeks of one hen, in which her companions differed. | That none is missed, and the regression, which is given just those comparisons and the number of weeks. |
| Hens who are never parted can't be told apart. | Once a week has been watched, a hen has a figure of her own exactly when she has been parted from every other. Otherwise her reading names exactly the hens that she has never left. Such hens leave identical evidence. | The figure that a pair shares. |
| Moods pass only within a pen. | Whoever is in the other pens, every gesture, mood and egg in a pen's week is the same. In the step that passes a mood on, a ruffle never calms and a stretch never upsets. | That moods do spread, and change the laying. |
| A pen's total is the sum of its hens' eggs. | It holds after every gesture, and for the counts that go in the notebook. Every hen has exactly one perch. | The flock's total. |
| The neighbor selects on each hen's own eggs alone. | He starts with the same hens as you, and never passes over a hen for one who laid less. | That he keeps four different hens, which is also checked on every call, and that nothing you do reaches his flock. |
| Nobody is accused on thin evidence. | A hen "soothes" or "steals" exactly when her margin leaves out zero. | The margins. For the first flock after four weeks, about nine in ten hold the long-run figure. Later flocks aren't measured. |

Inheritance, the game's balance, saving and everything that's drawn are only tested.

## Choices where the brief is silent

- A family is chosen by its mother. Her mate has the genes of the next hen who was chosen.
- Every hen starts a week rested, so a hen who's moved carries no mood out of her pen.
- The notebook measures influence against the average hen of that flock, since regrouping can show no more. The family trees use one scale for all generations.
- A hen lays at most one egg a day. The other numbers are made up.

## The code

It's all in site/src. The rules have no vars or views, and read best in this order: seating, genes, pen, week, evidence, fit, influence, flock, game and medals. play.stet has the state, and the rest are words and views.

A save is a seed and the player's turns, which are replayed. So a change to the simulation changes the games that are under way.

It uses Stet's look, data table, dialogs, toasts and icons, and the drag gesture from extra/sortable. It leaves that package's board, which inserts a row into a list, because a pen always has three hens and a move has to be a swap. It leaves tabs and tooltips, since everything fits on one page with its explanation in sight, and shortcuts, since the only one is Escape.
