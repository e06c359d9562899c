// A puzzle in which the player tumbles a solid until it fits through a fish's mouth.
import widgets/dialog
import widgets/tooltips
import ./belly_panel { BellyPanel }
import ./ending { Ending }
import ./game
import ./hand
import ./help { Help }
import ./hints { Advice, HintButtons, HintPicture }
import ./keys
import ./menu { Menu }
import ./other_tabs
import ./rules/belly { Belly }
import ./rules/score
import ./rules/serving { Serving }
import ./save
import ./save_notices { SaveNotices }
import ./sighting
import ./sound { SoundButton, Speaker, WebAudio }
import ./stage { Stage }
import ./verdict { Verdict }
import ./wording

with Speaker = WebAudio {}

// The belly is never emptied without the player's yes.
claim before game.empty_belly() { dialog.confirm returned true }
claim never uses save.begin_new_feast except [game.empty_belly]

// A gulp begins only once the belly has taken the meal on show, in the pose on show.
claim before Serving.begin_gulp(fed) {
  any Belly.swallow(_, item) returned true { item.meal == fed.meal and item.pose == fed.held }
    or any Belly.swallow_again(_, meal, held) returned outcome {
      outcome != :refused and meal == fed.meal and held == fed.held
    }
}

// Only one function feeds a belly, and only one more gives it a new best. That they feed the saved
// one is tested.
claim never uses Belly.swallow except [game.offer]
claim never uses Belly.swallow_again except [game.offer_again, Belly.recover]

// Only one function puts anything back into a belly.
claim never uses Belly.recover except [other_tabs.repair_if_saved_over]

// Only one function starts Show me. That only its button calls that one is tested.
claim never uses Serving.begin_showing except [game.show_answer]

// Nothing else is saved, so no other handler can drop or change an entry or a best.
claim never uses Storage.set except [
  game.offer,
  game.offer_again,
  other_tabs.repair_if_saved_over,
  game.empty_belly,
  sighting.find_or_leave_token,
  sound.toggle,
]

// The fish waits for a meal to be let go and to come to rest, so it never snatches one mid-move.
task swallow_what_fits {
  run while game.can_swallow and not hand.is_holding
  restart on game.meal, game.held

  await sleep(500ms)
  game.swallow()
}

view Page() {
  <main class="dark" on.keydown={if game.phase != :full { keys.press(event) }}>
    <header>
      <h1>"Swallow Something " <em>"Bigger"</em></h1>
      <SoundButton/>
      <Help/>
    </header>
    <SaveNotices/>
    if game.phase == :full { <Ending/> } else { <Feeding/> }
    <Menu/>
    <BellyPanel/>
    <dialog.ConfirmDialog/>
    <tooltips.Tooltips/>
  </main>
}

view Feeding() {
  <section class="tank feeding" aria-label="The mouth">
    <div class="words">
      <h2>{game.meal.title}</h2>
      <p class="measures muted">
        <span class="span">"{game.meal.solid().span().to_fixed(0)} mm from end to end"</span>
        <span class="par">"Par {wording.from_tenths(score.par(game.meal))}"</span>
      </p>
      <Advice/>
      <HintPicture/>
    </div>
    <Stage/>
    <Verdict/>
  </section>
  <div class="controls"><hand.Tools/><HintButtons/></div>
}
