// Opens a copy of the kitchen that's shown, but asks first if that would lose a draft.
import icons { Icon }
import widgets/dialog
import ../state/address
import ../state/builder
import ../state/game

pub view BuildButton() {
  var is_asking = false

  // The question is about the kitchen that was shown, so Back calls it off.
  task call_off {
    restart on address.place

    @is_asking = false
  }

  fn open_copy() {
    @is_asking = false
    if game.current is some(shown) { builder.open_copy(shown.puzzle) }
  }

  <button
    aria-label="Build"
    disabled={game.current is none}
    on.click={if builder.has_unplayed_edits() { @is_asking = true } else { open_copy() }}
  >
    <Icon name={icons.hammer}/>
    <span class="wide-only">"Build"</span>
  </button>
  if @is_asking {
    <dialog.AlertDialog
      class="confirm"
      aria-label="Replace your draft?"
      on.close={@is_asking = false}
    >
      <h2>"Replace your draft?"</h2>
      <p>
        "It has edits that you haven't played yet. A copy of this kitchen would take its place."
      </p>
      <div class="confirm-buttons">
        <button on.click={@is_asking = false}>"Cancel"</button>
        <button autofocus on.click={builder.open()}>"Open my draft"</button>
        <button class="danger" on.click={open_copy()}>"Replace it"</button>
      </div>
    </dialog.AlertDialog>
  }
}
