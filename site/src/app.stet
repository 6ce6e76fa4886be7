import ./art/picture { Picture }
import ./rules/game { Game }

var season = Game(u32(Random.below(1_000_000_000)))

view Page() {
  <main class="row">
    for entry in @season.books.stock() key entry.carpet.serial {
      <Picture carpet={entry.carpet} height="250"/>
    }
  </main>
}
