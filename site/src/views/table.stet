// The screen on which a kitchen is played: the picture, and the panel beside it.
import icons { Icon }
import widgets/dialog
import ../kitchens/attempt { Attempt }
import ../rules/delivery { Delivery }
import ../state/arrival
import ../state/typing
import ../state/game
import ../state/hints
import ./counter { Counter }
import ./entry { Entry }
import ./finish { Finish }
import ./history { History }
import ./keys { Keys }

// Losing up to this many words isn't worth a question.
const few_words = 3

pub view Table(current: Attempt) {
  live word_count = current.delivery.hauls.size

  <main class="table">
    <Counter kitchen={current.delivery.kitchen}/>
    <aside>
      <hgroup>
        <h2 class="name" dir="auto">{current.puzzle.name}</h2>
        <p>
          if current.puzzle.id is :numbered(number) { "Kitchen {number}. " } else { "Home-made. " }
          "The scouts got home in {current.puzzle.par().with_noun("word", "words")}."
        </p>
      </hgroup>
      if arrival.has_arrived {
        <Finish current={current}/>
      } else {
        <Entry delivery={current.delivery}/>
        <Keys kitchen={current.delivery.kitchen}/>
      }
      <History/>
      if hints.is_dead_end {
        <p class="alert warning" role="alert">
          "The scouts can't find a way from here. Try undoing a word."
        </p>
      }
      <div class="tools">
        <button
          disabled={current.delivery.is_home()}
          aria-busy={hints.ask.running}
          on.click={hints.ask()}
        >
          <Icon name={icons.lightbulb}/>
          "Hint"
        </button>
        <button disabled={@word_count == 0} on.click={undo()}>
          <Icon name={icons.undo_2}/>"Undo"
        </button>
        <button
          disabled={@word_count == 0 and not current.had_hint}
          on.click={await start_over(current.delivery)}
        >
          "Start over"
        </button>
      </div>
    </aside>
  </main>
}

// If a word is waiting, the page says that Enter will play it, so the focus can't stay on Undo.
fn undo() {
  game.undo()
  if not typing.letters.is_empty() { Window.focus("word") }
}

fn start_over(delivery: Delivery) {
  count = delivery.hauls.size
  if count <= few_words
      or await dialog.confirm("Take back all {count} words?", accept: "Take them back") {
    game.start_over()
  }
}
