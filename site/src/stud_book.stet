// The record of every season so far. It goes by `play.game`, which has only the finished weeks.
import extra/data_table
import widgets/dialog
import widgets/tabs
import ./flock { Flock, family_of, hens_of }
import ./forecast { Brood }
import ./game { season_count }
import ./hen_table { HenTable, cant_tell_apart_from, rows_of }
import ./influence { Estimate, Reading, read_flock }
import ./names { couple_name, hen_name, names_in, pen_name, season_title }
import ./nature { nature_of }
import ./outlook { Outlook, about_forecasts }
import ./play
import ./quail { Portrait }
import ./season_headline { SeasonHeadline }
import ./seating { pen_count }
import ./week { Week }
import ./wording { plain_tenths, signed_tenths }

fn with_margin(estimate: Estimate) -> Text {
  "{signed_tenths(estimate.tenths)} give or take {plain_tenths(estimate.margin)}"
}

pub view StudBook(generation: Int) {
  live flocks = play.game.seasons().map(season => season.mine)

  <dialog.Sheet
    side={:right}
    class="stud-book"
    aria-label="The stud book"
    on.close={play.close_book()}
  >
    <header>
      <h2>"The stud book"</h2>
      <button on.click={play.close_book()}>"Close"</button>
    </header>
    <tabs.Tabs
      id="seasons"
      class="seasons"
      aria-label="Seasons"
      items={List.filled_by(@flocks.size, it => it)}
      selected={generation}
      on.select={play.open_book(value)}
    >
      view label(it) { {season_title(it)} }
    </tabs.Tabs>
    <tabs.Panel id="seasons">
      if @flocks.get(generation) is some(flock) and not flock.weeks.is_empty() {
        <Record flock={flock} generation={generation}/>
      } else if generation == 0 {
        <p>"Nothing has been recorded yet. Each week is written down as it ends."</p>
      } else {
        <p>"This flock hasn’t finished a week yet. Its parents are on the page before."</p>
      }
    </tabs.Panel>
  </dialog.Sheet>
}

view Record(flock: Flock, generation: Int) {
  live broods = play.game.broods(generation + 1)

  <SeasonHeadline generation={generation}/>
  for at, week in flock.weeks key at {
    <h3>
      if generation == season_count { "The fair’s week" } else { "Week {at + 1}" }
    </h3>
    <Pens week={week} generation={generation} data-week={at + 1}/>
  }
  <h3>"The hens"</h3>
  <Hens flock={flock} generation={generation}/>
  if not @broods.is_empty() {
    <h3>"The matings"</h3>
    <ul class="matings">
      for family, brood in @broods key family {
        <Mating brood={brood} family={family} generation={generation}/>
      }
    </ul>
    <p class="note">{about_forecasts}</p>
  }
}

view Pens(week: Week, generation: Int, ...div) {
  <div class="pens" ...>
    for pen in 0..pen_count {
      <div>
        <h4>
          {pen_name(pen)} " " <span>{week.pens[pen].eggs.total.with_noun("egg", "eggs")}</span>
        </h4>
        <ul>
          for hen in week.seating.hens_in(pen) {
            <li>
              <Portrait family={family_of(hen)}/>
              {hen_name(generation, hen)} " " <span>"{week.eggs_of(hen)}"</span>
            </li>
          }
        </ul>
      </div>
    }
  </div>
}

view Hens(flock: Flock, generation: Int) {
  live readings = read_flock(flock.entries())
  live columns = [
    data_table.column("name", "Hen"),
    data_table.column("eggs", "Eggs"),
    data_table.column("influence", "Influence"),
    data_table.column("nature", "Real nature", has_data: false),
    data_table.column("worth", "Worth"),
  ].filter(column => column.field != "nature" or play.phase == :over)
  live rows = rows_of(generation, flock.egg_counts(), @readings)

  <HenTable rows={@rows} columns={@columns} label="The season’s hens" class="hens">
    view other_cell(row, field) {
      match field {
        "name" => <b class="who"><Portrait family={family_of(row.hen)}/>{row.name}</b>
        "eggs" => "{row.eggs}"
        "influence" => <Finding reading={@readings[row.hen]} generation={generation}/>
        else => <span class="nature">{nature_of(flock.genes[row.hen].sway).label}</span>
      }
    }
  </HenTable>
  <p class="note">
    "Influence is the eggs a week that she adds to each companion, next to an average hen of her own flock."
    if play.phase == :over {
      " Natures use one scale for all generations, so in a gentle flock, a hen who soothed can still be below average."
    }
  </p>
}

view Finding(reading: Reading, generation: Int) {
  match reading {
    :unwatched => "Not watched yet"
    :tangled(others, together) => <span class="tangled">
      {cant_tell_apart_from(generation, others)}
      if together is some(it) { ". Together, {with_margin(it)}" }
    </span>
    :measured(measure) => {
      verdict = measure.influence.verdict()
      <span class="{verdict.name}">"{with_margin(measure.influence)}, {verdict.name}"</span>
    }
  }
}

view Mating(brood: Brood, family: Int, generation: Int) {
  <li>
    <h4>
      <Portrait family={family_of(brood.mother)}/>
      <Portrait family={family_of(brood.mate)} is_cockerel={true}/>
      {couple_name(generation, brood.mother, brood.mate)}
    </h4>
    <p><Outlook forecast={brood.forecast} generation={generation}/></p>
    <p>"Daughters: {names_in(generation + 1, hens_of(family))}"</p>
  </li>
}
