// The screen on which a kitchen is played: the picture, and the panel beside it.
import icons { Icon }
import ../state/game { Game }
import ../state/hints
import ./counter { Counter }
import ./entry { Entry }
import ./finish { Finish }
import ./history { History }
import ./keys { Keys }

pub view Table(current: Game) {
  live word_count = current.delivery.hauls.size

  <main class="table">
    <Counter kitchen={current.delivery.kitchen}/>
    <aside>
      <hgroup>
        <h2>{current.puzzle.name}</h2>
        <p>
          "Kitchen {current.puzzle.number}. The scouts got home in {current.puzzle.par()} words."
        </p>
      </hgroup>
      if game.has_arrived {
        <Finish current={current}/>
      } else {
        <Entry delivery={current.delivery}/>
        <Keys kitchen={current.delivery.kitchen}/>
      }
      <History/>
      if hints.is_dead_end {
        <p class="alert warning" role="alert">
          "The scouts can't find a way from here. Try undoing a word."
        </p>
      }
      <div class="tools">
        <button
          disabled={current.delivery.is_home()}
          aria-busy={hints.ask.running}
          on.click={hints.ask()}
        >
          <Icon name={icons.lightbulb}/>
          "Hint"
        </button>
        <button disabled={@word_count == 0} on.click={game.undo()}>
          <Icon name={icons.undo_2}/>"Undo"
        </button>
        <button disabled={@word_count == 0} on.click={game.start_over()}>"Start over"</button>
      </div>
    </aside>
  </main>
}
