// Every generation of a flock, with the influence that each hen really inherited.
import ./flock { Cockerel, Flock, family_of, family_size }
import ./names { hen_name }
import ./nature { Nature, nature_of }
import ./seating { HenId, all_hens }

fn x_of(hen: HenId) -> Int { 26 + 45 * hen + 11 * family_of(hen) }

fn y_of(generation: Int) -> Int { 22 + 82 * generation }

pub view FamilyTree(flocks: [Flock], has_names: Bool) {
  youngest = flocks.last() else return
  soothers = youngest.genes.count(it => nature_of(it.sway) is :gentle | :saint)
  thieves = youngest.genes.count(it => nature_of(it.sway) is :bully | :tyrant)

  if has_names {
    // The names can't shrink to fit a phone, so this tree scrolls instead.
    <div class="scroller" role="region" aria-label="Your family tree" tabindex="0">
      <Tree flocks={flocks} has_names={true}/>
    </div>
  } else {
    <Tree flocks={flocks} has_names={false}/>
  }
  <p class="note">
    "The last flock has {soothers.with_noun("soother", "soothers")} and {thieves.with_noun("thief", "thieves")}."
  </p>
}

view Tree(flocks: [Flock], has_names: Bool) {
  <svg class="tree" viewBox="0 0 580 386" role="img" aria-label="A family tree">
    for generation, flock in flocks key generation {
      if flock.parents is some(parents) {
        if has_names {
          for family, mate in parents.mates key family {
            <Fathering generation={generation} mate={mate} family={family}/>
          }
        }
        for hen in all_hens() {
          <Descent
            generation={generation}
            mother={parents.mothers[family_of(hen)]}
            hen={hen}
            has_names={has_names}
          />
        }
      }
    }
    for generation, flock in flocks key generation {
      for hen in all_hens() {
        <g transform="translate({x_of(hen)} {y_of(generation)})">
          <Token nature={nature_of(flock.genes[hen].sway)}/>
          if has_names {
            <text class="name" y="28">{hen_name(generation, hen)}</text>
          }
        </g>
      }
    }
  </svg>
}

// A line fans out below the row of names. It starts there too, if the mother's name is in its way.
view Descent(generation: Int, mother: HenId, hen: HenId, has_names: Bool) {
  (top, bottom) = (y_of(generation - 1), y_of(generation) - 15)
  fork = top + 35
  start = if has_names { fork } else { top }

  <path
    class="descent"
    d="M{x_of(mother)} {start}V{fork}C{x_of(mother)} {top + 58} {x_of(hen)} {bottom - 26} {x_of(hen)} {bottom}"
  />
}

// This runs from below the name of the father's twin to a band round the whole brood. Each brood
// has its own lane, so that a long line can be followed, and is reached between two of the sisters.
view Fathering(generation: Int, mate: Cockerel, family: Int) {
  (from, middle) = (x_of(mate), x_of(family * family_size + 1))
  to = if from < middle { middle - 22 } else { middle + 22 }
  (top, bottom) = (y_of(generation - 1) + 35, y_of(generation) - 17)

  <g class="fathering">
    <rect class="brood" x={middle - 65} y={bottom} width="132" height="34" rx="17"/>
    <path class="dashed" d="M{from} {top}V{top + 4 + 5 * family}H{to}V{bottom}"/>
  </g>
}

view Token(nature: Nature) {
  <g class="token {nature.name}">
    <path class="trim" d="M13-5 20 0 13 3ZM-1-14C-3-24 8-25 8-20 8-16 2-21 1-14Z"/>
    <circle r="15"/>
    <text class="sign" y="5">{nature.sign}</text>
  </g>
}

pub view Legend() {
  <ul class="legend">
    for nature in Nature.all {
      <li>
        <svg viewBox="-20 -25 42 44" aria-hidden="true"><Token nature={nature}/></svg>{nature.label}
      </li>
    }
    <li>
      <svg viewBox="0 0 28 10" aria-hidden="true"><path class="dashed" d="M0 5H28"/></svg>
      "Dashed line: her twin fathered that brood"
    </li>
  </ul>
}
