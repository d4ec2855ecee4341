// Dragging one hen onto another, to trade their places. yard.stet draws what this works out.
import browser
import page
import extra/sortable/dragging { Point }
import ./play
import ./seating { HenId, all_hens }

// A drag finds the yard and its hens on the page by these ids.
pub const yard_id = "yard"

pub fn button_id(hen: HenId) -> HtmlName { "hen-{hen}" }

// A hen who's being dragged. The points are measured from the yard's corner, in case it scrolls.
data Carry { hen: HenId, from: Point, to: Point, over: HenId? = none }

fn in_yard(pointer: Point) -> Point {
  yard = page.rect("#{yard_id}") else return pointer
  Point { x: pointer.x - yard.x, y: pointer.y - yard.y }
}

// The browser knows what's on top. It looks through the carried hen, who takes no pointer events.
fn hen_showing_at(pointer: Point) -> HenId? {
  top = try document.element_from_point(pointer.x, pointer.y)
  all_hens().first_where(hen => top.closest("#{button_id(hen)}") is not none)
}

pub helper hen_drag() {
  var carry: Carry? = none
  var pressed_at = Point { x: 0.0, y: 0.0 }

  live drag = dragging.drag<HenId>(
    on.lift: @carry = Carry { hen: value, from: @pressed_at, to: @pressed_at },
    on.follow: follow(),
    on.drop: set_down(),
    on.cancel: @carry = none,
  )

  pub live carried = @carry?.hen

  // Letting go would trade the carried hen with this one.
  pub live target = @carry?.over

  // How far she has been carried from her perch, in pixels.
  pub fn offset_of(hen: HenId) -> Point {
    if @carry is some(carry) and carry.hen == hen {
      return Point { x: carry.to.x - carry.from.x, y: carry.to.y - carry.from.y }
    }

    Point { x: 0.0, y: 0.0 }
  }

  // While this is true, a finger moves the hen, and mustn't scroll the page.
  pub live is_lifted = @drag.is_lifted

  pub fn press(hen: HenId, event: PointerEvent) {
    if not play.is_between_weeks { return }
    @pressed_at = in_yard(Point { x: event.client_x, y: event.client_y })
    @drag.begin(hen, event.handle)
  }

  fn follow() {
    // A hen who's been picked up by a click is lit up too, and would look like the one to trade.
    play.put_down()
    pointer = @drag.pointer
    under = if play.is_between_weeks { hen_showing_at(pointer) } else { none }
    if edit @carry is some(carry) {
      carry.to = in_yard(pointer)
      carry.over = if under == carry.hen { none } else { under }
    }
  }

  // Under a pointer that's held still, the page may scroll, a hen walk by or a notice come up.
  task keep_following {
    run while @carry is not none

    loop {
      _ = await Window.next_frame()
      follow()
    }
  }

  fn set_down() {
    follow()
    dropped = @carry.take() else return
    if dropped.over is some(other) { play.swap(dropped.hen, other) }
  }

  task call_off_at_escape {
    run while @carry is not none

    await Window.wait_for_key("Escape")

    // She goes back to her perch, where letting go of the mouse would count as a click on her.
    if document.query_selector("#{yard_id}")?.as<HTMLElement>() is some(yard) {
      @drag.capture_in(yard)
    }

    @carry = none
  }
}
