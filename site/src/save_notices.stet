// Tells the player of any trouble with the saved belly.
import notices { Notices }
import ./save

pub view SaveNotices() {
  <div class="save-notices">
    if save.is_unreadable { <UnreadableNotice/> }
    // Stet's own notices, as of a failed save, would otherwise float over the stage.
    <Notices/>
    <Notices status/>
  </div>
}

// This starts afresh for each bad save that follows a good one.
view UnreadableNotice() {
  var is_dismissed = false

  if not @is_dismissed {
    <p role="alert">
      <span>"Your saved belly couldn't be read, so the game goes on without it."</span>
      <button on.click={@is_dismissed = true}>"Dismiss"</button>
    </p>
  }
}
