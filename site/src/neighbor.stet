// Mr. Tally's pens, which live the same weeks as the player's.
import ./penned_quail { PennedQuail }
import ./play
import ./quail { demeanor_of }
import ./scenes { Scene }
import ./seating { HenId, Seating, pen_count }

pub view Neighbor() {
  live week = play.latest.now.neighbor.weeks.last()
  live seating = @week?.seating else Seating.by_family()

  <section class="sheet neighbor">
    <h2>"Over the hedge"</h2>
    <p class="note">
      "Mr. Tally began with a flock just like yours. He always breeds from the four hens who laid the most."
    </p>
    <div class="hutches">
      for pen in 0..pen_count {
        <Hutch hens={@seating.hens_in(pen)} scene={@week?.scene(pen, play.beat)}/>
      }
    </div>
  </section>
}

view Hutch(hens: [HenId], scene: Scene?) {
  air = demeanor_of(scene?.pen_mood else 0)
  total = (scene.map(it => it.eggs.total) else 0).with_noun("egg", "eggs")

  <svg
    class="air-{air.name}"
    viewBox="0 0 360 124"
    role="img"
    aria-label="A {air.name} pen, with {total}"
  >
    <rect class="floor" x="2" y="2" width="356" height="120" rx="10"/>
    for wire in 1..24 { <path class="wire" d="M{15 * wire} 4V92"/> }
    <path class="tray" d="M4 92H356V112q0 8-8 8H12q-8 0-8-8Z"/>
    for perch, hen in hens key perch {
      <g transform="translate({56 + 88 * perch} 58) scale(0.76)">
        <PennedQuail hen={hen} perch={perch} scene={scene}/>
      </g>
      <text class="hen-eggs" x={56 + 88 * perch} y="111">
        "{scene.map(it => it.eggs.nests[perch]) else 0}"
      </text>
    }
    <text class="air" x="314" y="54">{air.name}</text>
    <text class="pen-eggs" x="314" y="111">{total}</text>
  </svg>
}
