import ./play
import ./yard { Yard }

view Page() {
  <div class="page light">
    <main>
      <h1>"Breeding Good Neighbors"</h1>
      <button class="primary" on.click={play.watch_week()}>"Watch the week"</button>
      <Yard/>
    </main>
  </div>
}
