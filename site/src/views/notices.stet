// What the page shows while there's no kitchen to play.
import icons { Icon }
import ../building/limits
import ../building/link { Problem }
import ../building/wording
import ../kitchens/puzzle { Id }

pub view Scouting(id: Id) {
  <main class="notice">
    <span class="spinner"></span>
    <p role="status">
      "The scouts are looking for a way through "
      if id is :numbered(number) { "kitchen {number}…" } else { "this home-made kitchen…" }
    </p>
  </main>
}

pub view Impassable(on.choose) {
  <Refusal on.choose={on.choose()}>
    "The scouts found no way through this kitchen. Please choose another."
  </Refusal>
}

pub view BadLink(problem: Problem, on.choose) {
  <Refusal on.choose={on.choose()}>
    match problem {
      :damaged => "This link is damaged. It may have been cut short, so ask for it again."
      :breaks_limit(design) => {
        "This link's kitchen breaks a limit. {wording.reason(limits.faults_of(design)[0], design)}"
      }
    }
  </Refusal>
}

view Refusal(children: view(), on.choose) {
  <main class="notice">
    <p role="status">children()</p>
    <button class="primary" on.click={on.choose()}>
      <Icon name={icons.layout_grid}/>"Open Kitchens"
    </button>
  </main>
}
