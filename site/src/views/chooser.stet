// A dialog for choosing a kitchen, with one round of the floor plans at a time.
import browser
import icons { Icon }
import widgets/dialog
import ../kitchens/plans
import ../kitchens/puzzle { Number, last_number, plan_for }
import ../picture/scenery
import ../state/game
import ../state/saved
import ./stars { Stars }

pub view Chooser(on.close) {
  var round: Int = if game.place is :kitchen(:numbered(it)) { (it - 1) / plans.all.size } else { 0 }
  live first = @round * plans.all.size + 1
  live last = @first + plans.all.size - 1

  <dialog.Dialog class="chooser" aria-label="Kitchens" on.close={on.close()}>
    <header>
      <h2>"Kitchens {@first} to {@last}"</h2>
      <button
        class="icon"
        aria-label="Earlier kitchens"
        disabled={@first == 1}
        on.click={@round -= 1}
      >
        <Icon name={icons.chevron_left}/>
      </button>
      <button
        class="icon"
        aria-label="Later kitchens"
        disabled={@last == last_number}
        on.click={@round += 1}
      >
        <Icon name={icons.chevron_right}/>
      </button>
      <button class="icon ghost" aria-label="Close" on.click={on.close()}>
        <Icon name={icons.x}/>
      </button>
    </header>
    <nav>
      for number in @first..=@last { <Choice number={Number(number)} on.choose={on.close()}/> }
    </nav>
  </dialog.Dialog>
}

view Choice(number: Number, on.choose) {
  live plan = plan_for(number)
  live record = saved.record_of(:numbered(number))

  <a
    href="?kitchen={number}"
    aria-current={game.place == :kitchen(:numbered(number))}
    on.click={on.choose()}
  >
    <canvas
      width="450"
      height="300"
      aria-hidden="true"
      on.mount={scenery.keep_painted(element, @plan.things, @plan.nest)}
    ></canvas>
    <strong>"{number}. {@plan.name}"</strong>
    <span class="result">
      <Stars count={@record.stars}/>
      if @record.fewest_words is some(count) { <small>{count.with_noun("word", "words")}</small> }
    </span>
  </a>
}
