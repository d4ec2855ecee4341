// The result at the county fair. Only now are the hens' genes shown, here and in the stud book.
import icons { Icon }
import ./medals { judgment, medal_for }
import ./family_tree { FamilyTree, Legend }
import ./flock { Flock }
import ./play
import ./rosette { Rosette }

// A title for the result, and a remark on it.
fn outcome(lead: Int) -> (Text, Text) {
  if lead == 0 {
    return ("A dead heat", "You and Mr. Tally will have to share the ribbon.")
  }

  margin = lead.abs().with_noun("egg", "eggs")
  if lead > 0 {
    return (
      "You win by {margin}",
      "Mr. Tally kept his best layers every season, and can’t think what went wrong.",
    )
  }

  (
    "Mr. Tally wins by {margin}",
    "Next time, part every hen from her sisters, and breed from the ones who are worth the most to a pen.",
  )
}

pub view Finale() {
  var is_asking = false

  // A task stops when its view goes, so a yes can't erase a game that another tab has begun since.
  // Masthead's way, an action at the top of the file, would outlast this view.
  task ask_to_play_again {
    run while @is_asking

    await play.offer_new_flock("Play again?")
    @is_asking = false
  }

  my_eggs = play.game.now.mine.weeks.last()?.total() else return
  his_eggs = play.game.now.neighbor.weeks.last()?.total() else return
  (title, remark) = outcome(my_eggs - his_eggs)
  seasons = play.game.seasons()

  <section class="sheet finale">
    <h2 tabindex="-1" autofocus>{title}</h2>
    <p class="judgment">
      if medal_for(my_eggs) is some(medal) {
        <Icon name={icons.medal} class="medal" style.color={medal.color}/>
      }
      {judgment(my_eggs)}
    </p>
    <p>"{remark} Now that it’s over, here’s what every hen was really like to live with."</p>
    <div class="entrants">
      <Entrant title="Your flock" eggs={my_eggs} has_won={my_eggs >= his_eggs}>
        <FamilyTree flocks={seasons.map(it => it.mine)} has_names={true}/>
      </Entrant>
      <Entrant title="Mr. Tally’s" eggs={his_eggs} has_won={his_eggs >= my_eggs}>
        <FamilyTree flocks={seasons.map(it => it.neighbor)} has_names={false}/>
      </Entrant>
    </div>
    <Legend/>
    <button class="primary" on.click={@is_asking = true}>"Play again with a new flock"</button>
  </section>
}

view Entrant(title: Str, eggs: Int, has_won: Bool, children: view()) {
  <div class="entrant">
    <h3>
      if has_won { <Rosette class="ribbon"/> } "{title}: {eggs.with_noun("egg", "eggs")}"
    </h3>
    children()
  </div>
}
