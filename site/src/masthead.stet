// The title, how far the game has got, and the buttons for the stud book, help and starting over.
import ./game { season_count, weeks_in_season }
import ./help { Help }
import ./names { season_title }
import ./play
import ./quail { Portrait }

live weeks_done = play.generation * weeks_in_season + play.entries.size

// Finale asks in a task, so that its question goes when it does. The masthead is always there, so
// an action will do. This question stays open when another tab moves, as README.md says.
action ask_to_start_over() {
  skip if running

  await play.offer_new_flock("Start over?")
}

pub view Masthead() {
  var shows_help = false

  <header class="masthead">
    <Hills/>
    <div class="inner">
      <h1><Portrait family={1} demeanor={:calm}/>"Breeding Good Neighbors"</h1>
      <ol class="calendar">
        for season in 0..season_count {
          <Stage number={season} weeks={weeks_in_season}/>
        }
        <Stage number={season_count} weeks={1}/>
      </ol>
      <div class="buttons">
        <button class="ghost" on.click={play.open_book(play.generation)}>"Stud book"</button>
        <button class="ghost" on.click={@shows_help = true}>"How to play"</button>
        <button class="ghost" on.click={ask_to_start_over()}>"Start over"</button>
      </div>
    </div>
  </header>
  if @shows_help { <Help on.close={@shows_help = false}/> }
}

view Stage(number: Int, weeks: Int) {
  <li aria-current={number == play.generation}>
    {season_title(number)}
    <span class="pips">
      for week in 0..weeks {
        <i class.done={number * weeks_in_season + week < @weeks_done}></i>
      }
    </span>
  </li>
}

view Hills() {
  <svg class="hills" viewBox="0 0 1400 80" preserveAspectRatio="none" aria-hidden="true">
    <path d="M0 56Q160 14 380 46T800 38 1150 30 1400 40V80H0Z" fill="#d3e4bd"/>
    <path d="M0 62Q300 78 560 56T1040 58 1400 50V80H0Z" fill="#bcd5a0"/>
    <path d="M0 74Q350 68 700 75T1400 72V81H0Z" fill="#f6eed9"/>
  </svg>
}
