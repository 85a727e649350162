// The screen on which a kitchen is played: the picture, and the panel beside it.
import icons { Icon }
import ../state/game { Game }
import ./counter { Counter }
import ./entry { Entry }
import ./finish { Finish }
import ./history { History }
import ./keys { Keys }

pub view Table(current: Game) {
  live word_count = current.delivery.hauls.size

  <main class="table">
    <Counter kitchen={current.delivery.kitchen}/>
    <aside>
      <hgroup>
        <h2>{current.puzzle.name}</h2>
        <p>
          "Kitchen {current.puzzle.number}. The scouts got home in {current.puzzle.par()} words."
        </p>
      </hgroup>
      if game.has_arrived {
        <Finish current={current}/>
      } else {
        <Entry delivery={current.delivery}/>
        <Keys kitchen={current.delivery.kitchen}/>
      }
      <History/>
      <div class="tools">
        <button disabled={@word_count == 0} on.click={game.undo()}>
          <Icon name={icons.undo_2}/>"Undo"
        </button>
        <button disabled={@word_count == 0} on.click={game.start_over()}>"Start over"</button>
      </div>
    </aside>
  </main>
}
