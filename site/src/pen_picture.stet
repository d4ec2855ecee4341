// One pen, without its hens: the fence, the straw, the nests and the sign.
import ./names { pen_name }
import ./pen { Beat }
import ./quail { demeanor_of }
import ./scenes { Scene }
import ./seating { PenId, pen_size }

fn perch_x(perch: Int) -> Int { 68 + 112 * perch }

// With no scene, these hens haven't yet spent a week here together, and the sign has the remark.
pub view PenPicture(pen: PenId, scene: Scene?, beat: Beat?, remark: Str = "") {
  air = demeanor_of(scene?.pen_mood else 0)

  <div class="pen air-{air.name}" data-pen={pen}>
    <svg viewBox="0 0 360 236" aria-hidden="true">
      <rect class="straw" x="5" y="5" width="350" height="226" rx="16"/>
      <Fence/>
      <Litter pen={pen}/>
      <rect class="frame" x="5" y="5" width="350" height="226" rx="16"/>
      for perch in 0..pen_size {
        <Nest perch={perch} eggs={scene.map(it => it.eggs.nests[perch])}/>
      }
    </svg>
    if scene is some(now) and beat is some(current) { <Ripple key={current} scene={now}/> }
    <div class="signs">
      <h3>
        {pen_name(pen)} if scene is not none { <small>" {air.name}"</small> }
      </h3>
      if scene is some(now) {
        <p class="tally">
          "{now.eggs.nests[0]} + {now.eggs.nests[1]} + {now.eggs.nests[2]} = "
          <strong>{now.eggs.total.with_noun("egg", "eggs")}</strong>
        </p>
      } else if not remark.is_empty() {
        <p class="remark">{remark}</p>
      }
    </div>
  </div>
}

// A mood crosses from the hen who gestured to each of the others. This has an svg of its own, which
// cuts it off at the walls of the pen.
view Ripple(scene: Scene) {
  <svg class="ripple of-{scene.gesture.name}" viewBox="0 0 360 236" aria-hidden="true">
    <g transform="translate({perch_x(scene.actor)} 118)">
      <circle class="ring" r="120"/>
      for perch in 0..pen_size {
        if perch == scene.actor { continue }
        <g class="mote" style.--reach="{perch_x(perch) - perch_x(scene.actor)}px">
          match scene.gesture {
            :ruffle => <path d="M3-13-8 2H-1L-3 13 8-3H1Z"/>
            :stretch => <path d="M0 10C-18-2-7-16 0-6 7-16 18-2 0 10Z"/>
          }
        </g>
      }
    </g>
  </svg>
}

view Fence() {
  <path class="hedge" d="M5 78V21Q5 5 21 5H339Q355 5 355 21V78Z"/>
  <path class="rail" d="M5 42H355M5 66H355"/>
  for post in 0..16 {
    <path
      class="picket"
      transform="translate({10.5 + 21.6 * F64(post)} 0)"
      d="M0 80V30l7.5-8 7.5 8V80Z"
    />
  }
  for tuft in 0..9 {
    <path
      class="tuft"
      transform="translate({20 + 40 * tuft} 82)"
      d="M-9 0-11-10-4-4-1-15 3-4 10-11 8 0Z"
    />
  }
}

// Odd multipliers scatter the stalks differently in each pen, but the same way at every visit.
view Litter(pen: PenId) {
  for stalk in 0..34 {
    x = 22 + (stalk * stalk * 37 + stalk * 89 + pen * 71) % 312
    y = 94 + (stalk * 53 + pen * 29) % 124
    <path class="stalk" transform="translate({x} {y}) rotate({stalk * 47 % 80 - 40})" d="M-7 0H7"/>
  }
}

// The back row is drawn first and filled last. Each is an egg's number, its x and its y.
const egg_places = [
  (5, -15, -11), (6, -1, -13), (7, 13, -11), (3, -21, -3), (4, 21, -3), (1, -7, -2), (2, 7, -2),
]

view Nest(perch: Int, eggs: Size?) {
  <g class="nest-{perch}" transform="translate({perch_x(perch)} 207)">
    <ellipse class="hollow" rx="33" ry="9"/>
    for (number, egg_x, egg_y) in egg_places key number {
      if number <= (eggs else 0) {
        <g transform="translate({egg_x} {egg_y}) rotate({egg_x})"><Egg/></g>
      }
    }
    <path class="rim" d="M-35-1Q0 13 35-1 32 17 0 17-32 17-35-1Z"/>
    <path class="weave" d="M-27 7q12 6 24 3M-6 14q16 1 30-6M5 9q10 0 22-5"/>
  </g>
}

view Egg() {
  <g class="egg">
    <path class="eggshell" d="M0-10C5-10 7.5-2 7.5 2A7.5 7.5 0 0 1-7.5 2C-7.5-2-5-10 0-10Z"/>
    <path class="speckles" d="M-2-5h.1M3-2h.6M-4 0h.5M1 3h.1"/>
  </g>
}
