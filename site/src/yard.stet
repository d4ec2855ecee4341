// The player's four pens. The hens are laid over them, so that one can walk from pen to pen.
import browser
import icons { Icon }
import page
import extra/sortable/dragging { Point }
import ./evidence { have_met }
import ./flock { family_of }
import ./names { pen_name }
import ./pen_picture { PenPicture }
import ./play
import ./quail { Quail, demeanor_of }
import ./rosette { Rosette }
import ./seating { HenId, PenId, all_hens, pen_count }

// A hen who's being dragged. The points are measured from the yard's corner, in case it scrolls.
data Carry { hen: HenId, from: Point, to: Point, over: HenId? = none }

live last_week = play.latest.now.mine.weeks.last()

live scenes =
  List.filled_by(pen_count, pen => @last_week?.reseated_scene(play.seating, pen, play.beat))

fn who_has_met(pen: PenId) -> Text {
  if play.entries.is_empty() { return "" }
  [a, b, c] = play.seating.hens_in(pen)
  pairs = [(a, b), (a, c), (b, c)].filter(pair => have_met(play.entries, pair.0, pair.1))
  match pairs {
    [] => "All new company"
    [(one, other)] => "{play.name_of(one)} and {play.name_of(other)} have met"
    [_, _] => "Two pairs have met"
    else => "All three have met"
  }
}

// Whether she's penned with a hen from whom she has never been parted.
fn is_still_tangled(hen: HenId) -> Bool {
  :tangled(others, _) = play.readings[hen] else return false
  others.any(other => play.seating.are_companions(hen, other))
}

fn in_yard(pointer: Point) -> Point {
  yard = page.rect(".yard") else return pointer
  Point { x: pointer.x - yard.x, y: pointer.y - yard.y }
}

// The browser knows what's on top. It looks through the carried hen, who takes no pointer events.
fn hen_showing_at(pointer: Point) -> HenId? {
  top = try document.element_from_point(pointer.x, pointer.y)
  all_hens().first_where(hen => top.closest("#hen-{hen}") is not none)
}

pub view Yard() {
  var carry: Carry? = none
  var pressed_at = Point { x: 0.0, y: 0.0 }
  live drag = dragging.drag<HenId>(
    on.lift: @carry = Carry { hen: value, from: @pressed_at, to: @pressed_at },
    on.follow: follow(),
    on.drop: set_down(),
    on.cancel: @carry = none,
  )

  fn press(hen: HenId, event: PointerEvent) {
    if not play.is_between_weeks { return }
    @pressed_at = in_yard(Point { x: event.client_x, y: event.client_y })
    @drag.begin(hen, event.handle)
  }

  fn follow() {
    // A hen who's been picked up by a click is lit up too, and would look like the one to trade.
    play.put_down()
    pointer = @drag.pointer
    under = if play.is_between_weeks { hen_showing_at(pointer) } else { none }
    if edit @carry is some(carry) {
      carry.to = in_yard(pointer)
      carry.over = if under == carry.hen { none } else { under }
    }
  }

  // Under a pointer that's held still, the page may scroll, a hen walk by or a notice come up.
  task keep_following {
    run while @carry is not none

    loop {
      _ = await Window.next_frame()
      follow()
    }
  }

  fn set_down() {
    follow()
    dropped = @carry.take() else return
    if dropped.over is some(other) { play.swap(dropped.hen, other) }
  }

  task call_off_at_escape {
    run while @carry is not none

    await Window.wait_for_key("Escape")

    // She goes back to her perch, where letting go of the mouse would count as a click on her.
    if document.query_selector(".yard")?.as<HTMLElement>() is some(yard) { @drag.capture_in(yard) }
    @carry = none
  }

  <section
    class="yard"
    aria-label="Your pens"
    on.touchmove={if @drag.is_lifted { event.prevent_default() }}
  >
    for pen in 0..pen_count {
      <PenPicture pen={pen} scene={@scenes[pen]} beat={play.beat} remark={who_has_met(pen)}/>
    }
    for hen in all_hens() {
      own_carry = if @carry?.hen == hen { @carry } else { none }
      <Hen
        hen={hen}
        class.carried={own_carry is not none}
        class.target={@carry?.over == hen}
        style.--across-by="{own_carry.map(it => it.to.x - it.from.x) else 0.0}px"
        style.--down-by="{own_carry.map(it => it.to.y - it.from.y) else 0.0}px"
        on.pointerdown={press(hen, event)}
      />
    }
  </section>
}

view Hen(hen: HenId, ...button) {
  (pen, perch) = (play.seating.pen_of(hen), play.seating.perch_of(hen))
  scene = @scenes[pen]
  demeanor = demeanor_of(scene.map(it => it.moods[perch]) else 0)
  gesture = if play.is_watching and scene?.actor == perch { scene?.gesture } else { none }

  <button
    id="hen-{hen}"
    class="hen pen-{pen} perch-{perch}"
    style.--offbeat="{hen * -370}ms"
    aria-label="{play.name_of(hen)}, {demeanor.name}, in {pen_name(pen)}"
    aria-pressed={play.held == hen or play.picks.has(hen)}
    aria-disabled={play.is_watching or play.phase == :over}
    on.click={if play.phase == :choosing { play.toggle_pick(hen) } else { play.pick_up(hen) }}
    ...
  >
    <svg viewBox="-60 -66 120 116" aria-hidden="true">
      <Quail family={family_of(hen)} demeanor={demeanor} gesture={gesture}/>
    </svg>
    if play.picks.has(hen) { <Rosette class="pinned"/> }
    <span class="name-tag">
      if is_still_tangled(hen) and play.phase != :over {
        <Icon name={icons.link} class="link-badge"/>
      }
      {play.name_of(hen)}
    </span>
  </button>
}
