// The field in which a home-made kitchen is given another name.
import browser
import ../building/limits { Blueprint, Name }
import ../building/wording
import ../state/listed

const taken =
  "You already have this very kitchen under that name. Choose another, or remove that one first."

// `on.close` sends the kitchen as it then is.
pub view RenameForm(blueprint: Blueprint, on.close: Blueprint) {
  var typed = blueprint.name
  var refusal: Text? = none

  // Escape would otherwise close Kitchens, wherever in it the focus is.
  task cancel_on_escape {
    await Window.wait_for_key("Escape")
    on.close(blueprint)
  }

  // The focus alone would leave the reason and the buttons below the dialog's edge.
  task stay_in_view {
    restart on @refusal

    Window.scroll_into_view("rename")
  }

  fn save() {
    name =
      Name.of(@typed) else return refuse(wording.reason(limits.name_faults(@typed)[0], blueprint))
    listed.rename(blueprint, name) catch problem {
      match problem {
        :taken => refuse(taken)
        :gone => on.close(blueprint)
      }

      return
    }

    on.close(limits.renamed(blueprint, name))
  }

  fn refuse(reason: Str) {
    @refusal = reason
    Window.focus("new-name")
  }

  <form id="rename" class="rename" on.submit={save()}>
    <input
      id="new-name"
      aria-label="New name"
      aria-describedby="name-refusal"
      aria-invalid={@refusal is not none}
      dir="auto"
      autofocus
      autocomplete="off"
      value={@typed}
      on.input={
        @typed = value
        @refusal = none
      }
      on.mount={element.select()}
    />
    <p id="name-refusal" class="danger" role="alert">
      if @refusal is some(reason) { {reason} }
    </p>
    <button class="primary small">"Save"</button>
    <button class="small" type="button" on.click={on.close(blueprint)}>"Cancel"</button>
  </form>
}
