import ./state/game { Game }
import ./views/counter { Counter }

view Page() {
  <div class="page">
    <header><h1>"Ants Around the Corner"</h1></header>
    match game.stage {
      :scouting => <main class="notice">
        <p role="status">"The scouts are looking for a way through…"</p>
      </main>
      :impassable => <main class="notice">
        <p role="status">"The scouts found no way through this kitchen."</p>
      </main>
      :ready(current) => <Table current={current} key={current.puzzle.number}/>
    }
  </div>
}

view Table(current: Game) {
  var typed = ""

  fn submit() {
    game.play(@typed) catch _ { return }
    @typed = ""
  }

  <main class="table">
    <Counter kitchen={current.delivery.kitchen}/>
    <aside>
      <form on.submit={submit()}>
        <input aria-label="Your word" autofocus value={edit @typed}/>
      </form>
      <ol class="played">
        for i, word in current.delivery.words() key i { <li>{word}</li> }
      </ol>
      <button on.click={game.undo()}>"Undo"</button>
      <button on.click={game.start_over()}>"Start over"</button>
    </aside>
  </main>
}
