// The player's four pens. The hens are laid over them, so that one can walk from pen to pen.
import icons { Icon }
import ./evidence { have_met }
import ./hen_drag { button_id, hen_drag, yard_id }
import ./names { pen_name }
import ./pen_picture { PenPicture }
import ./penned_quail { PennedQuail, face_at }
import ./play
import ./rosette { Rosette }
import ./seating { HenId, PenId, all_hens, pen_count }

live last_week = play.latest.now.mine.weeks.last()

live scenes =
  List.filled_by(pen_count, pen => @last_week?.reseated_scene(play.seating, pen, play.beat))

fn who_has_met(pen: PenId) -> Text {
  if play.entries.is_empty() { return "" }
  [a, b, c] = play.seating.hens_in(pen)
  pairs = [(a, b), (a, c), (b, c)].filter(pair => have_met(play.entries, pair.0, pair.1))
  match pairs {
    [] => "All new company"
    [(one, other)] => "{play.name_of(one)} and {play.name_of(other)} have met"
    [_, _] => "Two pairs have met"
    else => "All three have met"
  }
}

// Whether she's penned with a hen from whom she has never been parted.
fn is_still_tangled(hen: HenId) -> Bool {
  :tangled(others, _) = play.readings[hen] else return false
  others.any(other => play.seating.are_companions(hen, other))
}

pub view Yard() {
  live drag = hen_drag()

  <section
    id={yard_id}
    class="yard"
    aria-label="Your pens"
    on.touchmove={if @drag.is_lifted { event.prevent_default() }}
  >
    for pen in 0..pen_count {
      <PenPicture pen={pen} scene={@scenes[pen]} beat={play.beat} remark={who_has_met(pen)}/>
    }
    for hen in all_hens() {
      offset = @drag.offset_of(hen)
      <Hen
        hen={hen}
        class.carried={@drag.carried == hen}
        class.target={@drag.target == hen}
        style.--across-by="{offset.x}px"
        style.--down-by="{offset.y}px"
        on.pointerdown={@drag.press(hen, event)}
      />
    }
  </section>
}

view Hen(hen: HenId, ...button) {
  (pen, perch) = (play.seating.pen_of(hen), play.seating.perch_of(hen))
  scene = @scenes[pen]

  <button
    id={button_id(hen)}
    class="hen pen-{pen} perch-{perch}"
    aria-label="{play.name_of(hen)}, {face_at(perch, scene).name}, in {pen_name(pen)}"
    aria-pressed={play.held == hen or play.picks.has(hen)}
    aria-disabled={play.is_watching or play.phase == :over}
    on.click={if play.phase == :choosing { play.toggle_pick(hen) } else { play.pick_up(hen) }}
    ...
  >
    <svg viewBox="-60 -66 120 116" aria-hidden="true">
      <PennedQuail hen={hen} perch={perch} scene={scene}/>
    </svg>
    if play.picks.has(hen) { <Rosette class="pinned"/> }
    <span class="name-tag">
      if is_still_tangled(hen) and play.phase != :over {
        <Icon name={icons.link} class="link-badge"/>
      }
      {play.name_of(hen)}
    </span>
  </button>
}
