// The bar above the pens, which says what to do next and has the buttons for it.
import icons { Icon }
import ./advice
import ./flock { family_count }
import ./game { weeks_in_season }
import ./medals { Medal }
import ./pen { Beat }
import ./play
import ./seating { pen_size }

const days = ["Mon", "Tue", "Wed", "Thu", "Fri", "Sat", "Sun"]

live week_number = play.game.now.mine.weeks.size + 1

fn title() -> Text {
  if play.is_pairing { return "Choose four mates" }
  match play.phase {
    :grouping => "Week {@week_number} of {weeks_in_season}"
    :choosing => "Choose four mothers"
    :fair | :over => "The county fair"
  }
}

fn hint() -> Text {
  if play.is_watching { return "" }
  if play.is_pairing {
    return "Every hen has a twin brother with her genes, so judge him by her row in the notebook. No mother takes a cockerel of her own color, and none serves more than two."
  }

  if play.held is some(hen) {
    return "You’ve picked up {play.name_of(hen)}. Pick a hen in another pen, and they’ll trade places."
  }

  match play.phase {
    :grouping => advice.before_week(play.generation, play.entries, play.readings)
    :choosing => advice.before_breeding(play.generation, play.entries, play.readings)
    :fair | :over => "Four seasons of breeding come down to one week. Lay more than Mr. Tally’s flock for the ribbon, and {Medal.gold.eggs} eggs for a gold medal."
  }
}

pub view Prompt() {
  <section class="prompt sheet" aria-label="What to do">
    <div class="words">
      <h2>{title()}</h2>
      if play.beat is some(beat) { <Days beat={beat}/> }
      <p role="status">{hint()}</p>
    </div>
    <div class="buttons">
      if play.is_pairing {
        <MateButtons/>
      } else if play.is_picking {
        <MotherButtons/>
      } else {
        <WeekButtons/>
      }
    </div>
  </section>
}

// The main button stays where it is during the week, so it keeps the focus, and the second half of
// a double click lands on nothing.
view WeekButtons() {
  if play.is_watching {
    <button on.click={play.skip_to_weekend()}><Icon name={icons.fast_forward}/>"Skip"</button>
  } else {
    <button on.click={play.shuffle()}><Icon name={icons.shuffle}/>"Shuffle"</button>
  }
  <button class="primary" aria-disabled={play.is_watching} on.click={play.watch_week()}>
    <Icon name={icons.play}/>
    "Watch the week"
  </button>
}

// Each of these removes the button that was pressed, so it says where the focus goes.
fn go_on() {
  play.go_to_mates()
  if play.is_pairing { Window.focus("nests") }
}

fn go_back() {
  play.go_back_to_mothers()
  if play.is_picking { Window.focus("to-mates") }
}

view MotherButtons() {
  <span class="chosen">"{play.picks.size} of {family_count} chosen"</span>
  <button id="to-mates" class="primary" disabled={play.mothers is none} on.click={go_on()}>
    "Choose their mates"
  </button>
}

view MateButtons() {
  <button class="back" on.click={go_back()}>"Change mothers"</button>
  <button class="primary" disabled={play.pairing is none} on.click={play.hatch()}>
    <Icon name={icons.egg}/>
    "Hatch their chicks"
  </button>
}

view Days(beat: Beat) {
  <div class="passing">
    <ol class="days">
      for day, name in days key day {
        <li class.today={day == beat / pen_size}>{name}</li>
      }
    </ol>
    <p>
      <b class="ruffle">"A ruffle"</b>
      " unsettles a hen’s companions. "
      <b class="stretch">"A sleepy stretch"</b>
      " calms them."
    </p>
  </div>
}
