// A dialog for choosing a kitchen, with one round of the floor plans at a time, and then the
// home-made kitchens.
import browser
import icons { Icon }
import widgets/dialog
import ../building/limits { Blueprint }
import ../building/link
import ../kitchens/plans
import ../kitchens/puzzle { Id, Number, last_number, plan_for }
import ../picture/brush { keep_painted }
import ../picture/scenery
import ../rules/cracker { Disc }
import ../rules/kitchen { Thing }
import ../state/address
import ../state/listed
import ../state/opening
import ../state/saved
import ./rename_form { RenameForm }
import ./stars { Stars }

pub view Chooser(on.close) {
  var round: Int = if address.place is :kitchen(:numbered(it)) {
    (it - 1) / plans.all.size
  } else {
    0
  }

  live first = @round * plans.all.size + 1
  live last = @first + plans.all.size - 1

  <dialog.Dialog class="chooser" aria-label="Kitchens" on.close={on.close()}>
    <header>
      <h2>"Kitchens {@first} to {@last}"</h2>
      <button
        class="icon"
        aria-label="Earlier kitchens"
        disabled={@first == 1}
        on.click={@round -= 1}
      >
        <Icon name={icons.chevron_left}/>
      </button>
      <button
        class="icon"
        aria-label="Later kitchens"
        disabled={@last == last_number}
        on.click={@round += 1}
      >
        <Icon name={icons.chevron_right}/>
      </button>
      <button class="icon ghost" aria-label="Close" on.click={on.close()}>
        <Icon name={icons.x}/>
      </button>
    </header>
    <nav>
      for number in @first..=@last {
        plan = plan_for(Number(number))
        <Choice
          id={:numbered(Number(number))}
          title="{number}. {plan.name}"
          things={plan.things}
          nest={plan.nest}
          on.choose={on.close()}
        />
      }
    </nav>
    <HomeMade on.choose={on.close()}/>
  </dialog.Dialog>
}

// Each picture takes time and memory, so these too are shown a few at a time.
const home_made_page_size = 8

view HomeMade(on.choose) {
  var wanted_page = 0
  live pages = saved.home_made_kitchens.chunks(home_made_page_size).list()

  // The last page goes when its last kitchen is removed.
  live page = min(@wanted_page, @pages.size - 1)

  // The kitchen whose name is being typed.
  var renaming: Blueprint? = none

  // The page may be turned, or another tab may rename or remove that kitchen.
  task drop_unseen_field {
    run while @renaming is some(blueprint) and not (@pages.get(@page)?.has(blueprint) else false)

    @renaming = none
  }

  fn close_field(blueprint: Blueprint) {
    @renaming = none
    Window.focus(rename_id(blueprint))
  }

  <section class="home-made" aria-label="Home-made" tabindex="-1">
    <header>
      <h2>"Home-made"</h2>
      if @pages.size > 1 {
        <button
          class="icon"
          aria-label="Newer kitchens"
          disabled={@page == 0}
          on.click={@wanted_page = @page - 1}
        >
          <Icon name={icons.chevron_left}/>
        </button>
        <button
          class="icon"
          aria-label="Older kitchens"
          disabled={@page == @pages.size - 1}
          on.click={@wanted_page = @page + 1}
        >
          <Icon name={icons.chevron_right}/>
        </button>
      }
    </header>
    if @pages.get(@page) is some(shown) {
      <ul>
        for blueprint in shown key blueprint {
          <li>
            <Choice
              id={:home_made(blueprint)}
              title={blueprint.name}
              things={blueprint.things()}
              nest={blueprint.hole()}
              on.choose={on.choose()}
            />
            if @renaming == some(blueprint) {
              <RenameForm blueprint={blueprint} on.close={close_field(value)}/>
            } else {
              <div class="actions">
                <button
                  id={rename_id(blueprint)}
                  class="ghost small"
                  aria-label="Rename {blueprint.name}"
                  on.click={@renaming = blueprint}
                >
                  <Icon name={icons.pencil}/>"Rename"
                </button>
                <button
                  class="ghost small"
                  aria-label="Remove {blueprint.name}"
                  on.click={
                    // An open field would take the Escape that's meant for the question.
                    @renaming = none
                    await remove(blueprint)
                  }
                >
                  <Icon name={icons.trash_2}/>"Remove"
                </button>
              </div>
            }
          </li>
        }
      </ul>
    } else {
      <p class="muted">"None yet. Choose Build to make one, or open a friend's link."</p>
    }
  </section>
}

// Two kitchens can have the same name, and a place in the list can change.
fn rename_id(blueprint: Blueprint) -> HtmlName { "rename-{link.code_of(blueprint)}" }

fn remove(blueprint: Blueprint) {
  is_sure = await dialog.confirm(
    "Remove “{blueprint.name}”?",
    detail: "Its words and stars will be forgotten too. Only its link can bring the kitchen back.",
    accept: "Remove it",
    is_destructive: true,
  )

  if is_sure { listed.remove(blueprint) }
}

view Choice(id: Id, title: Str, things: List<Thing>, nest: Disc, on.choose) {
  live record = saved.record_of(id)

  <a
    href={address.of(id)}
    aria-current={address.place == :kitchen(id)}
    on.click={
      opening.note_chosen(id)
      on.choose()
    }
  >
    <canvas
      width="450"
      height="300"
      aria-hidden="true"
      on.mount={keep_painted(element, it => scenery.paint(it, things, nest))}
    ></canvas>
    <strong class="name" dir="auto">{title}</strong>
    <span class="result">
      <Stars count={@record.stars}/>
      if @record.fewest_words is some(count) { <small>{count.with_noun("word", "words")}</small> }
    </span>
  </a>
}
