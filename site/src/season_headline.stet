// A finished season's top soother and worst thief, in the same words wherever they're shown.
import ./influence { Verdict }
import ./names { names_in }
import ./play
import ./seating { flock_size }
import ./standouts { Standout }
import ./wording { signed_tenths }

table End | verdict: Verdict | verb: Str {
  highest | :soothes         | "soothe"
  lowest  | :steals          | "steal"
}

fn sentence(standout: Standout, end: End, generation: Int) -> Text {
  (names, figure) = (names_in(generation, standout.hens), signed_tenths(standout.tenths))
  is_tie = standout.hens.size > 1
  if standout.in_doubt.is_empty() {
    return "{names} {end.verb}{if is_tie { "" } else { "s" }} the most ({figure})."
  }

  // Nobody is said to soothe or steal unless her row in the notebook says so.
  have = if is_tie { "have" } else { "has" }
  for_whom = if standout.in_doubt == standout.hens {
    ""
  } else {
    " for {names_in(generation, standout.in_doubt)}"
  }

  "{names} {have} the {end.name} influence ({figure}), but the evidence is thin{for_whom}."
}

pub view SeasonHeadline(generation: Int) {
  live standouts = play.game.standouts(generation)

  if @standouts is some(standouts) {
    <p class="headline">
      if standouts.among < flock_size { "Of the {standouts.among} hens who can be told apart: " }
      <Sentence standout={standouts.highest} end={:highest} generation={generation}/>
      " "
      <Sentence standout={standouts.lowest} end={:lowest} generation={generation}/>
    </p>
  }
}

view Sentence(standout: Standout, end: End, generation: Int) {
  verdict = if standout.in_doubt.is_empty() { end.verdict } else { Verdict.unclear }

  <span class="{verdict.name}">{sentence(standout, end, generation)}</span>
}
