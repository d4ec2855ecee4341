import ./prompt { Prompt }
import ./yard { Yard }

view Page() {
  <div class="page light">
    <main>
      <h1>"Breeding Good Neighbors"</h1>
      <Prompt/>
      <Yard/>
    </main>
  </div>
}
