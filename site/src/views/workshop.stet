// The screen on which a kitchen is built: the picture, and the panel beside it.
import icons { Icon }
import widgets/shortcuts
import ../building/design { Design }
import ../building/wording
import ../state/address
import ../state/builder
import ../state/saved
import ../state/trial
import ./chosen { Chosen }
import ./copy_link { CopyLink }
import ./letters { Letters }
import ./pantry { Pantry }
import ./worktop { Worktop }

const commands = [shortcuts.Command { id: "undo", label: "Undo", keys: "mod+z" }]

pub view Workshop(design: Design) {
  var listener = shortcuts.Listener()

  <main
    class="table workshop"
    on.keydown={if @listener.press(event, commands) is not none { builder.undo_edit() }}
  >
    <section class="bench" on.keydown={work_on_chosen(event)}>
      <Worktop design={design}/>
      <Pantry/>
      <p id="bench-keys" class="muted wide-only">
        "Drag on the picture, or use the keys there: Space chooses, the arrows move, Shift makes that ten pixels, and Delete removes."
      </p>
    </section>
    <aside>
      <header>
        <h2>"Build a kitchen"</h2>
        <a
          class="button icon ghost"
          aria-label="Close the builder"
          href={address.of(saved.kitchen_last_played())}
        >
          <Icon name={icons.x}/>
        </a>
      </header>
      <label>
        "Name"
        <input
          dir="auto"
          autocomplete="off"
          aria-invalid={builder.faults.any(it => it is :unnamed | :long_name)}
          value={design.name}
          on.input={builder.type_name(value)}
          on.blur={builder.end(:naming)}
        />
      </label>
      <Chosen design={design}/>
      <Letters design={design}/>
      <Trial design={design}/>
    </aside>
  </main>
}

// These keys work in the pantry too, so that a thing can be moved as soon as it's added.
fn work_on_chosen(key: KeyEvent) {
  if key.ctrl or key.meta or key.alt { return }
  pixels = if key.shift { 10 } else { 1 }
  match key.key {
    "ArrowLeft" => builder.nudge(-pixels, 0, key.repeat)
    "ArrowRight" => builder.nudge(pixels, 0, key.repeat)
    "ArrowUp" => builder.nudge(0, -pixels, key.repeat)
    "ArrowDown" => builder.nudge(0, pixels, key.repeat)
    "Delete" | "Backspace" => builder.remove_chosen()
    else => return
  }

  key.prevent_default()
}

view Trial(design: Design) {
  <footer class="trial">
    <div class="tools">
      <button disabled={not builder.can_undo} on.click={builder.undo_edit()}>
        <Icon name={icons.undo_2}/>"Undo"
      </button>
      <button
        class.primary={trial.news is not :got_home(_, _)}
        disabled={not builder.faults.is_empty()}
        on.click={trial.send()}
      >
        <Icon name={icons.footprints}/>"Send the scouts"
      </button>
    </div>
    <div class="news" role="status">
      if builder.refusal is some(reason) { <p class="alert warning refusal">{reason}</p> }
      if builder.faults.is_empty() {
        if builder.refusal is none or trial.news != :unsent { <News/> }
      } else {
        <ul class="alert danger faults">
          for i, fault in builder.faults key i { <li>{wording.reason(fault, design)}</li> }
        </ul>
      }
    </div>
    if trial.news is :got_home(blueprint, _) {
      <div class="tools offers">
        <a class="button primary" href={address.of(:home_made(blueprint))}>
          <Icon name={icons.play}/>"Play"
        </a>
        <CopyLink blueprint={blueprint}/>
      </div>
    }
  </footer>
}

view News() {
  match trial.news {
    :unsent => <p class="muted">"Once the scouts get through, you can play it and send it."</p>
    :out => <p class="muted"><span class="spinner"></span>"The scouts are looking for a way…"</p>
    :gave_up => <p class="alert warning">
      "The scouts gave up. Try wider gaps, or handier letters."
    </p>
    :got_home(_, count) => <p class="alert success">
      "The scouts got home in {count.with_noun("word", "words")}."
    </p>
  }
}
