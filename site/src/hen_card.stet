// One hen's page in the notebook, with the evidence behind her estimate.
import widgets/dialog
import ./evidence { Testimony, testimonies }
import ./flock { family_of }
import ./influence { Estimate, Reading, Verdict }
import ./names { couple_name, names_in }
import ./outlook { Outlook, about_forecasts }
import ./pen { days_in_week }
import ./play
import ./quail { Portrait }
import ./seating { HenId }
import ./wording { plain_tenths, signed_tenths }

fn in_words(estimate: Estimate) -> Text {
  "{signed_tenths(estimate.tenths)} eggs a week, give or take {plain_tenths(estimate.margin)}"
}

table in_a_sentence(verdict: Verdict) -> Str {
  :soothes => "She soothes."
  :steals  => "She steals."
  :unclear => "It’s unclear what she’s like to live with."
}

fn finding(reading: Reading) -> Text {
  match reading {
    :unwatched => "You haven’t watched her yet."
    :measured(measure) => {
      verdict = in_a_sentence(measure.influence.verdict())
      "Her influence on each companion is {in_words(measure.influence)}, next to an average hen. {verdict}"
    }
    :tangled(others, together) => {
      names = names_in(play.generation, others)
      shared = together.map(
        it => " Between them, it comes to {in_words(it)}, next to two average hens."
      ) else ""
      "She has never been parted from {names}, so their influence is impossible to tell apart.{shared}"
    }
  }
}

fn parentage(hen: HenId) -> Text {
  brood = play.broods.get(family_of(hen)) else return "One of your first hens"
  "Daughter of {couple_name(play.generation - 1, brood.mother, brood.mate)}"
}

pub view HenCard(hen: HenId, on.close) {
  live witnesses = testimonies(play.entries, hen)

  <dialog.Dialog aria-label={play.name_of(hen)} on.close={on.close()}>
    <div class="title">
      <Portrait family={family_of(hen)}/>
      <div>
        <h2 tabindex="-1" autofocus>{play.name_of(hen)}</h2>
        <p class="note">
          "{parentage(hen)} · {play.egg_counts[hen].with_noun("egg", "eggs")} so far"
        </p>
      </div>
    </div>
    <p class="finding">{finding(play.readings[hen])}</p>
    if play.broods.get(family_of(hen)) is some(brood) {
      <h3>"Her family"</h3>
      <p class="family"><Outlook forecast={brood.forecast} generation={play.generation - 1}/></p>
      if brood.forecast is :expected(_) { <p class="note">{about_forecasts}</p> }
    }
    if not @witnesses.is_empty() {
      <h3>"Her companions’ eggs, in an average week"</h3>
      <ul>
        for testimony in @witnesses key testimony.witness { <Witness testimony={testimony}/> }
      </ul>
      <p class="note">"An estimate also allows for who else was in each pen."</p>
    }
    <button on.click={on.close()}>"Close"</button>
  </dialog.Dialog>
}

view Witness(testimony: Testimony) {
  <li>
    <b><Portrait family={family_of(testimony.witness)}/>{play.name_of(testimony.witness)}</b>
    <Average class="beside" eggs={testimony.beside} label="with her"/>
    <Average eggs={testimony.apart} label="without"/>
  </li>
}

view Average(eggs: [Size], label: Str, ...div) {
  <div class="average" ...>
    if eggs.is_empty() {
      "no week {label} yet"
    } else {
      average = F64(eggs.sum()) / F64(eggs.size)
      <span class="bar" style.width="{average * 65.0 / F64(days_in_week)}%"></span>
      "{average.to_fixed(1)} {label}"
    }
  </div>
}
