// The player's four pens. The hens are laid over them, so that one can walk from pen to pen.
import ./flock { family_of }
import ./pen { Scene }
import ./pen_picture { PenPicture }
import ./play
import ./quail { Quail, demeanor_of }
import ./seating { HenId, all_hens, pen_count }

live last_week = play.latest.now.mine.weeks.last()
live scenes = List.filled_by(pen_count, pen => @last_week?.scene(pen, play.beat))

pub view Yard() {
  <section class="yard" aria-label="Your pens">
    for pen in 0..pen_count {
      <PenPicture pen={pen} scene={@scenes[pen]} beat={play.beat}/>
    }
    for hen in all_hens() {
      <Hen hen={hen} scene={@scenes[play.seating.pen_of(hen)]}/>
    }
  </section>
}

view Hen(hen: HenId, scene: Scene?) {
  (pen, perch) = (play.seating.pen_of(hen), play.seating.perch_of(hen))
  demeanor = demeanor_of(scene.map(it => it.moods[perch]) else 0)
  gesture = if play.is_watching and scene?.actor == perch { scene?.gesture } else { none }

  <div class="hen pen-{pen} perch-{perch}" style.--offbeat="{hen * -370}ms">
    <svg viewBox="-60 -66 120 116" aria-hidden="true">
      <Quail family={family_of(hen)} demeanor={demeanor} gesture={gesture}/>
    </svg>
    <span class="name-tag">{play.name_of(hen)}</span>
  </div>
}
