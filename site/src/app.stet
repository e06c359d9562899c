// A puzzle in which the player tumbles a solid until it fits through a fish's mouth.
import widgets/tooltips
import ./game
import ./hand
import ./keys
import ./stage { Stage }
import ./wording

live verdict = if game.flagged.is_empty() {
  "It fits!"
} else {
  wording.sticking_out(game.flagged.size, game.overhang)
}

view Page() {
  <main class="dark" on.keydown={keys.press(event)}>
    <header><h1>"Swallow Something " <em>"Bigger"</em></h1></header>
    <section class="tank" aria-label="The mouth">
      <hgroup>
        <h2>{game.meal.title}</h2>
        <p>"{game.meal.solid().span().to_fixed(0)} mm from end to end"</p>
      </hgroup>
      <Stage/>
      <p role="status" class="verdict" class.fits={game.flagged.is_empty()}>{@verdict}</p>
    </section>
    <div class="controls"><hand.Tools/></div>
    <tooltips.Tooltips/>
  </main>
}
