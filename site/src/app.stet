import icons { Icon }
import widgets/dialog
import ./state/address
import ./state/arrival
import ./state/builder
import ./state/opening
import ./state/typing
import ./state/game
import ./state/saved
import ./state/sound
import ./views/build_button { BuildButton }
import ./views/chooser { Chooser }
import ./views/help { Help }
import ./views/notices { BadLink, Impassable, Scouting }
import ./views/table { Table }
import ./views/workshop { Workshop }

with sound.Speaker = sound.WebAudio {}

// Nothing forgets a home-made kitchen without asking first.
claim before saved.forget(_) { dialog.confirm returned true }

// Nothing counts a draft as played until that very kitchen has been put under Home-made.
claim before builder.note_played(blueprint) {
  any saved.note_opened(id) returned _ { id is :home_made(listed) and listed == blueprint }
}

type Overlay = kitchens | help

view Page() {
  var overlay: Overlay? = none

  <div class="page" on.keydown={type_anywhere(event)}>
    <header>
      <hgroup>
        <h1>"Ants Around the Corner"</h1>
        <p>"Type words to haul the cracker to the nest."</p>
      </hgroup>
      <button
        class="icon"
        aria-label="Sound"
        aria-pressed={not sound.is_muted}
        on.click={sound.toggle()}
      >
        <Icon name={if sound.is_muted { icons.volume_x } else { icons.volume_2 }}/>
      </button>
      <button aria-label="Kitchens" on.click={@overlay = :kitchens}>
        <Icon name={icons.layout_grid}/>
        <span class="wide-only">"Kitchens"</span>
      </button>
      <BuildButton/>
      <button aria-label="How to play" on.click={@overlay = :help}>
        <Icon name={icons.circle_help}/>
        <span class="wide-only">"How to play"</span>
      </button>
    </header>
    match address.place {
      :kitchen(id) => match game.stage {
        :scouting => <Scouting id={id}/>
        :impassable => <Impassable on.choose={@overlay = :kitchens}/>
        :ready(current) => <Table current={current} key={opening.count}/>
      }
      :builder => if builder.design is some(design) { <Workshop design={design}/> }
      :bad_link(problem) => <BadLink problem={problem} on.choose={@overlay = :kitchens}/>
    }
    if @overlay == some(:kitchens) { <Chooser on.close={@overlay = none}/> }
    if @overlay == some(:help) { <Help on.close={@overlay = none}/> }
    <dialog.ConfirmDialog/>
  </div>
}

// A letter goes to the word's field, even if a click has taken the focus somewhere else.
fn type_anywhere(key: KeyEvent) {
  if key.in_text_field or key.ctrl or key.meta or key.alt { return }
  if game.current is none or arrival.has_arrived { return }
  if key.key.size != 1 or key.key[0] is not 'a'..='z' | 'A'..='Z' { return }
  key.prevent_default()
  typing.add(key.key)
}
