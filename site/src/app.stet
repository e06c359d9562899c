// A puzzle in which the player tumbles a solid until it fits through a fish's mouth.
import ./game
import ./stage { Stage }

view Page() {
  <main class="dark">
    <header><h1>"Swallow Something " <em>"Bigger"</em></h1></header>
    <section class="tank" aria-label="The mouth">
      <hgroup>
        <h2>{game.meal.title}</h2>
        <p>"{game.meal.solid().span().to_fixed(0)} mm from end to end"</p>
      </hgroup>
      <Stage/>
    </section>
  </main>
}
