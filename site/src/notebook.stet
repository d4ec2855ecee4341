// The table of every hen's eggs and influence.
import icons { Icon }
import extra/data_table
import ./flock { family_of }
import ./forecast { Forecast }
import ./game { weeks_in_season }
import ./hen_card { HenCard }
import ./hen_table { HenTable, Row, cant_tell_apart_from, rows_of }
import ./influence { Estimate, Reading }
import ./outlook { about_forecasts, forecast_label }
import ./play
import ./quail { Portrait }
import ./season_headline { SeasonHeadline }
import ./seating { HenId }
import ./wording { plain_tenths, signed_tenths }

live rows = rows_of(play.generation, play.egg_counts, play.readings)

pub view Notebook() {
  live columns = [
    data_table.column("name", "Hen"),
    data_table.column("weeks", "By week", has_data: false),
    data_table.column("eggs", "Eggs"),
    data_table.column("influence", "Influence"),
    data_table.column("worth", "Worth"),
  ]

  <SeasonHeadline generation={play.generation}/>
  <HenTable rows={@rows} columns={@columns} label="Your hens" class="notebook">
    view other_cell(row, field) { <Cell row={row} field={field}/> }
  </HenTable>
  <p class="note">
    <b>"Influence"</b>
    " is the eggs a week that she adds to each companion, next to an average hen. The bar is the doubt. "
    <b>"Worth"</b>
    " is her own laying above the average, plus her influence on two companions. Pick a name to see the evidence."
  </p>
  if play.entries.is_empty() and not play.broods.is_empty() {
    <p class="note">{about_forecasts}</p>
  }
  if play.hen_page is some(hen) { <HenCard hen={hen} on.close={play.close_hen_page()}/> }
}

view Cell(row: Row, field: Str) {
  match field {
    "name" => <Name row={row}/>
    "weeks" => <WeeklyEggs hen={row.hen}/>
    "eggs" => <b class="egg-count">"{row.eggs}"</b>
    else => <Influence
      reading={play.readings[row.hen]}
      forecast={play.broods.get(family_of(row.hen))?.forecast}
    />
  }
}

view Name(row: Row) {
  <span class="who">
    if play.is_picking {
      <input
        type="checkbox"
        aria-label="Breed from {row.name}"
        checked={play.picks.has(row.hen)}
        on.change={play.toggle_pick(row.hen)}
      />
    }
    <button class="plain" on.click={play.open_hen_page(row.hen)}>
      <Portrait family={family_of(row.hen)}/>{row.name}
    </button>
  </span>
}

view WeeklyEggs(hen: HenId) {
  weeks = if play.phase == :fair { 1 } else { weeks_in_season }

  <span class="weekly">
    for week in 0..weeks {
      if play.entries.get(week) is some(entry) {
        <span class="laid">"{entry.eggs[hen]}"</span>
      } else {
        <span></span>
      }
    }
  </span>
}

view Influence(reading: Reading, forecast: Forecast?) {
  match reading {
    :unwatched => <span class="influence unclear unwatched">
      "Not watched yet"
      if forecast is some(it) { <i>" {forecast_label(it)}"</i> }
    </span>
    :tangled(others, _) => <span class="influence tangled">
      <Icon name={icons.link}/>
      {cant_tell_apart_from(play.generation, others)}
    </span>
    :measured(measure) => {
      verdict = measure.influence.verdict()
      <span class="influence {verdict.name}">
        <Interval estimate={measure.influence}/>
        <span class="verdict">"{signed_tenths(measure.influence.tenths)} {verdict.name}"</span>
      </span>
    }
  }
}

fn interval_x(tenths: Int) -> Int { 2 * tenths.clamp(-27, 27) }

view Interval(estimate: Estimate) {
  <svg
    class="interval"
    viewBox="-60 -9 120 18"
    role="img"
    aria-label="Give or take {plain_tenths(estimate.margin)}"
  >
    <path class="axis" d="M-58 0H58M0-9V9"/>
    <line
      class="doubt"
      x1={interval_x(estimate.tenths - estimate.margin)}
      x2={interval_x(estimate.tenths + estimate.margin)}
    />
    <circle cx={interval_x(estimate.tenths)} r="4"/>
  </svg>
}
