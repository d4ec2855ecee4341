// The four mothers, each with a list of cockerels to choose her mate from.
import widgets/menus
import ./flock { Cockerel, Mothers, family_of }
import ./forecast { forecast }
import ./mating { Bar }
import ./names { names_in, twin_name }
import ./outlook { Outlook, about_forecasts }
import ./play
import ./quail { Couple, Portrait }
import ./seating { HenId, all_hens }
import ./wording { signed_tenths }

fn name_of(cockerel: Cockerel) -> Text { twin_name(play.generation, cockerel) }

fn refusal(bar: Bar, mother: HenId, cockerel: Cockerel) -> Text {
  reason = match bar {
    :own_family => "he’s of her own family"
    :spoken_for =>
      "he already has two mates, {names_in(play.generation, play.mates.served_by(cockerel))}"
  }

  "{play.name_of(mother)} can’t have {name_of(cockerel)}, since {reason}."
}

// What the list says beside a cockerel's name.
fn remark(bar: Bar?, cockerel: Cockerel) -> Text {
  match (bar, play.readings[cockerel].measure()) {
    (some(:own_family), _) => "her own family"
    (some(:spoken_for), _) => "has two mates"
    (none, some(measure)) => "influence {signed_tenths(measure.influence.tenths)}"
    (none, none) => "no figure"
  }
}

pub view Nests(mothers: Mothers) {
  <section id="nests" class="sheet nests" tabindex="-1" aria-label="Mothers and their mates">
    <ul>
      for mother in mothers { <Nest mother={mother}/> }
    </ul>
    <p class="note">{about_forecasts}</p>
  </section>
}

view Nest(mother: HenId) {
  live mate = play.mates.mate_of(mother)
  var refused: Cockerel? = none

  fn choose(cockerel: Cockerel) {
    @refused = if play.mates.bar_to(mother, cockerel) is none { none } else { cockerel }
    if @refused is none { play.choose_mate(mother, cockerel) }
    Window.scroll_into_view("nest-{mother}")
  }

  <li id="nest-{mother}">
    <svg viewBox="-82 -44 164 108" aria-hidden="true">
      <ellipse cy="44" rx="78" ry="17" fill="#f1dda4"/>
      <Couple hers={family_of(mother)} his={@mate.map(it => family_of(it))}/>
    </svg>
    <h3>{play.name_of(mother)}</h3>
    <menus.Select aria-label="Mate for {play.name_of(mother)}">
      view label() { {@mate.map(it => name_of(it)) else "No mate yet"} }
      for cockerel in all_hens() {
        bar = play.mates.bar_to(mother, cockerel)
        <menus.Option selected={@mate == cockerel} on.click={choose(cockerel)}>
          <span class="cockerel-row" class.barred={bar is not none}>
            <Portrait family={family_of(cockerel)} is_cockerel={true}/>
            <b>{name_of(cockerel)}</b>
            <small>" {remark(bar, cockerel)}"</small>
          </span>
        </menus.Option>
      }
    </menus.Select>
    <p role="status">
      if @mate is some(cockerel) {
        <Outlook forecast={forecast(play.readings, mother, cockerel)} generation={play.generation}/>
      }
    </p>
    // A toast would cover the nests on a phone. This goes once he's no longer barred.
    if @refused is some(cockerel) and play.mates.bar_to(mother, cockerel) is some(bar) {
      <p class="refusal" role="alert">{refusal(bar, mother, cockerel)}</p>
    }
  </li>
}
