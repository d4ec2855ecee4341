import notices { Notices }
import widgets/dialog
import widgets/toasts
import ./masthead { Masthead }
import ./finale { Finale }
import ./neighbor { Neighbor }
import ./race { Race }
import ./hatching { Hatching }
import ./nests { Nests }
import ./notebook { Notebook }
import ./prompt { Prompt }
import ./stud_book { StudBook }
import ./yard { Yard }
import ./play

// Nothing is saved without the check that this tab has seen the newest game.
claim never uses Storage.set except [play.save_move]

// No game is given up for a new one unless the player has been asked, and has said yes.
claim before play.start_over() { dialog.confirm returned true }

view Page() {
  <div class="page light" on.keydown.escape={play.put_down()}>
    <Masthead/>
    <main>
      if play.phase == :over { <Finale/> } else { <Prompt/> }
      <div class="farm">
        if play.has_lost_save { <LostSave/> }
        if play.is_pairing and play.mothers is some(mothers) {
          <Nests mothers={mothers}/>
        } else {
          <Yard/>
        }
        if play.phase == :over {
          <Race/>
          <div class="full-width"><Neighbor/></div>
        } else {
          <section class="sheet" aria-label="Notebook"><Notebook/></section>
          <Neighbor/>
          <Race/>
        }
      </div>
    </main>
    if play.is_hatching { <Hatching/> }
    if play.book_page is some(generation) { <StudBook generation={generation}/> }
    <Notices status class="sheet notices"/>
    <toasts.ToastList/>
    <dialog.ConfirmDialog/>
  </div>
}

// This has a place of its own under the prompt, so it covers nothing, and no button there moves
// when it goes.
view LostSave() {
  <div class="lost-save sheet full-width" role="alert">
    <p>"Your saved game couldn't be read, so this is a new one."</p>
    <button on.click={play.accept_new_game()}>"Dismiss"</button>
  </div>
}
