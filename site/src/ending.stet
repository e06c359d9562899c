// What's shown once every meal is eaten, and the way to start again.
import widgets/dialog
import ./game
import ./side_view { SideView }
import ./wording

pub action ask_to_start_over() {
  skip if running

  is_sure = await dialog.confirm(
    "Empty the belly?",
    detail: "Every meal goes back on the menu, and your poses, bests and stars are forgotten.",
    accept: "Empty it",
    is_destructive: true,
  )

  if is_sure { game.empty_belly() }
}

pub view Ending() {
  live contents = game.eaten.contents
  live unaided = @contents.count(item => game.eaten.best(item.meal) is not none)

  <section class="tank ending" aria-label="The end">
    <hgroup>
      <h2>"Full."</h2>
      <p class="advice">"For now. Pick a meal for a second helping."</p>
    </hgroup>
    <SideView/>
    <dl>
      <div><dt>"Swallowed"</dt><dd>"{game.eaten.liters().to_fixed(2)} liters"</dd></div>
      <div><dt>"Fitted by you"</dt><dd>"{@unaided} of {@contents.size}"</dd></div>
      <div><dt>"Earned"</dt><dd>{wording.total_stars(game.eaten)}</dd></div>
      if game.eaten.tightest() is some(item) {
        <div><dt>"Tightest: {item.meal.title}"</dt><dd>{wording.clearance_text(item)}</dd></div>
      }
    </dl>
  </section>
}
