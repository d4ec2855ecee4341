// The chicks come out of their shells, each brood under its parents.
import widgets/dialog
import ./flock { family_of, family_size, hens_of }
import ./forecast { Brood }
import ./names { couple_name, names_in }
import ./play
import ./quail { Couple }
import ./wording { listed }

pub view Hatching() {
  elders = play.game.past.last() else return
  his_mothers = play.game.now.neighbor.parents?.mothers else return
  his_counts = his_mothers.map(hen => elders.neighbor.egg_counts()[hen]).sorted().reversed()
  his_list = listed(his_counts.map(eggs => "{eggs}"))

  <dialog.AlertDialog class="hatching" aria-label="Hatching day" on.close={play.finish_hatching()}>
    <h2>"Hatching day"</h2>
    <ul>
      for family, brood in play.broods key family {
        <Clutch brood={brood} family={family}/>
      }
    </ul>
    <p>"Chicks take after their parents, but no two sisters are quite alike."</p>
    <p class="note">"Over the hedge, Mr. Tally kept his top layers. They laid {his_list} eggs."</p>
    <button class="primary" on.click={play.finish_hatching()}>"Raise them"</button>
  </dialog.AlertDialog>
}

view Clutch(brood: Brood, family: Int) {
  <li>
    <svg viewBox="-82 -44 164 136" aria-hidden="true">
      <ellipse cy="62" rx="78" ry="28" fill="#f1dda4"/>
      <Couple hers={family_of(brood.mother)} his={family_of(brood.mate)}/>
      for chick in 0..family_size {
        <g
          transform="translate({46 * chick - 46} {62 + chick % 2 * 6})"
          style.--wait="{300 + 130 * family + 500 * chick}ms"
        >
          <Chick/>
        </g>
      }
    </svg>
    <h3>{couple_name(play.generation - 1, brood.mother, brood.mate)}</h3>
    <p class="note">{names_in(play.generation, hens_of(family))}</p>
  </li>
}

view Chick() {
  <g class="chick">
    <circle cy="-9" r="14" fill="#f7d873" stroke="#6b5233"/>
    <path d="M0-23v6M-6-21l1 4M6-21l-1 4" stroke="#94714b" stroke-width="2"/>
    <path d="M-6-11h.1M6-11h.1" stroke="#3d2f22" stroke-width="3.6"/>
    <path d="M-3-9H3L0-4Z" fill="#d9772b"/>
  </g>
  <path class="half-shell cap" d="M-16 0-10 4-5-1 0 4 5-1 10 4 16 0C16-16 8-26 0-26S-16-16-16 0Z"/>
  <path class="half-shell" d="M-16 0-10 4-5-1 0 4 5-1 10 4 16 0C16 23-16 23-16 0Z"/>
  <path d="M-8 9h1M2 12h.1M9 8h.5" stroke="#6b5233" stroke-width="3"/>
}
