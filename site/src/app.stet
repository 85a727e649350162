import ./state/draft
import ./state/game
import ./views/table { Table }

// A letter goes to the word's field, even if a click has taken the focus somewhere else.
fn type_anywhere(key: KeyEvent) {
  if key.in_text_field or key.ctrl or key.meta or key.alt or game.has_arrived { return }
  if key.key.size != 1 or key.key[0] is not 'a'..='z' | 'A'..='Z' { return }
  key.prevent_default()
  draft.add(key.key)
  Window.focus("word")
}

view Page() {
  <div class="page" on.keydown={type_anywhere(event)}>
    <header><h1>"Ants Around the Corner"</h1></header>
    match game.stage {
      :scouting => <main class="notice">
        <p role="status">"The scouts are looking for a way through…"</p>
      </main>
      :impassable => <main class="notice">
        <p role="status">"The scouts found no way through this kitchen."</p>
      </main>
      :ready(current) => <Table current={current} key={current.puzzle.number}/>
    }
  </div>
}
