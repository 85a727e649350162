import ./state/game
import ./views/table { Table }

view Page() {
  <div class="page">
    <header><h1>"Ants Around the Corner"</h1></header>
    match game.stage {
      :scouting => <main class="notice">
        <p role="status">"The scouts are looking for a way through…"</p>
      </main>
      :impassable => <main class="notice">
        <p role="status">"The scouts found no way through this kitchen."</p>
      </main>
      :ready(current) => <Table current={current} key={current.puzzle.number}/>
    }
  </div>
}
