// A chart of both flocks' eggs, week by week.
import ./game { season_count, weeks_in_season }
import ./medals { Medal }
import ./names { season_title }
import ./pen { days_in_week }
import ./play
import ./seating { flock_size }

const most_eggs = flock_size * days_in_week
const left = 28
const week_width = 27
const season_width = week_width * weeks_in_season

live mine = play.game.seasons().flat_map(season => season.mine.weeks.map(week => week.total()))
live his = play.game.seasons().flat_map(season => season.neighbor.weeks.map(week => week.total()))

fn x_of(week: Int) -> Int { left + week_width * week + week_width / 2 }

fn y_of(eggs: Int) -> F64 { 228.0 - 2.5 * F64(eggs) }

pub view Race() {
  <section class="sheet race">
    <h2>"Eggs a week"</h2>
    <p class="note"><b class="mine">"● Your flock"</b> <b class="his">"○ Mr. Tally’s"</b></p>
    <svg viewBox="0 0 530 252" role="img" aria-label={summary()}>
      <Axes/>
      <Standards/>
      if @mine.last() is some(my_eggs) and @his.last() is some(his_eggs) {
        <Line class="his" totals={@his} is_ahead={his_eggs > my_eggs}/>
        <Line class="mine" totals={@mine} is_ahead={my_eggs >= his_eggs}/>
      } else {
        <text class="waiting" x="250" y="158">"Watch a week, and the race begins."</text>
      }
    </svg>
  </section>
}

fn summary() -> Text {
  (some(my_eggs), some(his_eggs)) = (@mine.last(), @his.last()) else return "No eggs yet."
  "In the latest week, your flock laid {my_eggs} and Mr. Tally’s laid {his_eggs}."
}

view Axes() {
  for season in 0..season_count {
    x = left + season_width * season
    <rect
      class="season"
      x={x + 1}
      y={y_of(most_eggs)}
      width={season_width - 2}
      height={y_of(0) - y_of(most_eggs)}
      rx="5"
    />
    <text x={x + season_width / 2} y="246">{season_title(season)}</text>
  }
  <text x={x_of(season_count * weeks_in_season)} y="246">{season_title(season_count)}</text>
  for eggs in 0..most_eggs by 20 {
    <path class="grid" d="M{left} {y_of(eggs)}H486"/>
    <text x="12" y={y_of(eggs) + 4.0}>"{eggs}"</text>
  }
}

view Standards() {
  for medal in Medal.all {
    <g class="standard" style.color={medal.color}>
      <path d="M{left} {y_of(medal.eggs)}H486"/>
      <text x={left + 5} y={y_of(medal.eggs) - 4.0}>"{medal.label} {medal.eggs}"</text>
    </g>
  }
}

// The leader's figure goes a little higher and the other's a little lower, so they never collide.
view Line(totals: [Int], is_ahead: Bool, ...g) {
  latest = totals.last() else return
  points = List.filled_by(totals.size, week => "{x_of(week)},{y_of(totals[week])}").join(" ")

  <g ...>
    <polyline points={points}/>
    for week, eggs in totals key week {
      <circle cx={x_of(week)} cy={y_of(eggs)} r="3.5"/>
    }
    <text
      class="latest"
      x={x_of(totals.size - 1) + 20}
      y={y_of(latest) + if is_ahead { -2.0 } else { 14.0 }}
    >
      "{latest}"
    </text>
  </g>
}
