// Which kitchen counts as the one last played.
import random
import test_tabs { BrowserTab, becomes_true, css, open_blank_tab, wait }
import ../building/link
import ../building/samples { bare_floor, bare_floor_named }
import ../lister { home_made, remove_at, rename_at, rename_newest }
import ../maker { close_builder, open_builder, scout_and_play }
import ../player {
  is_in_kitchen, link_to, open_kitchen, play, played, reload, take_hint, visit, wait_for_scouts,
}

with test_tabs

// Opens the plain address in a tab of its own, and says where that led.
fn plain_address() -> Text {
  tab = open_kitchen()
  found = tab.address()
  tab.close()
  found
}

test "each kitchen keeps its own words, and the page opens at the last one" {
  tab = open_kitchen()
  play(tab, ["toss"])
  visit(tab, "/?kitchen=2")
  play(tab, ["us"])
  visit(tab, "/")
  expect tab.is_visible("Around the Corner") and played(tab) == ["us"]
  visit(tab, "/?kitchen=1")
  expect played(tab) == ["toss"]
}

test "the kitchen last played can be of either kind, and each keeps its own game" {
  renamed = bare_floor_named("Bare floor")
  tab = open_kitchen(link_to(bare_floor()))
  play(tab, ["book"])
  for (address, word) in [(link_to(renamed), "zoo"), ("/?kitchen=2", "us")] {
    visit(tab, address)
    play(tab, [word])
    visit(tab, "/?kitchen=65")
    expect tab.address() == address and played(tab) == [word]
  }

  visit(tab, link_to(bare_floor()))
  expect played(tab) == ["book"]
}

test "the builder's address gives the kitchen last played, if there's no draft that can be read" {
  tab = open_builder("/?kitchen=2")
  tab.store(:local, "draft", each<Text?>(none, `{"design":7}`), is_heard: false)
  reload(tab)
  expect tab.address() == "/?kitchen=2"
}

test "playing words makes a kitchen the one last played, though another was opened since" {
  set_time_limit(120s)
  tab = open_kitchen("/?kitchen=5")
  open_kitchen(each<Text>("/?kitchen=2", link_to(bare_floor()))).close()
  play(tab, ["soots", "noons", "boons"])
  tab.click("Build")
  expect tab.attribute("Close the builder", "href") == "?kitchen=5"
  close_builder(tab)
  expect tab.has_text(css("aside hgroup"), "Kitchen 5.")
  expect played(tab) == ["soots", "noons", "boons"]
  visit(tab, "/")
  expect tab.address() == "/?kitchen=5" and played(tab) == ["soots", "noons", "boons"]
}

test "a refused word doesn't make a kitchen the one last played, but Undo does" {
  set_time_limit(120s)
  tab = open_kitchen("/?kitchen=5")
  play(tab, ["soots"])
  _ = open_kitchen("/?kitchen=2")
  play(tab, ["zzz"])
  expect plain_address() == "/?kitchen=2"
  tab.click("Undo")
  expect plain_address() == "/?kitchen=5"
}

test "a hint that the scouts can't give doesn't make a kitchen the one last played" {
  set_time_limit(120s)
  tab = open_kitchen("/?kitchen=7")
  play(tab, ["eggs", "slugs", "sass", "sass", "snaps", "bunch", "aha", "forces", "pizzas"])
  open_kitchen("/?kitchen=2").close()
  tab.click("Hint")
  apology = "The scouts can't find a way from here. Try undoing a word."
  expect becomes_true(1s, () => tab.is_visible(apology))
  expect plain_address() == "/?kitchen=2"
}

test "renaming the kitchen that's shown doesn't make it the one last played" {
  tab = open_kitchen(link_to(bare_floor()))
  _ = open_kitchen("/?kitchen=2")
  rename_newest(tab, "Runway")
  wait(1s)
  tab.visit("/")
  expect is_in_kitchen(tab, 2)
}

test "a removed kitchen gives way to the one played before it, of either kind" {
  set_time_limit(120s)
  tab = open_kitchen("/?kitchen=3")
  visit(tab, link_to(bare_floor()))
  play(tab, ["book"])
  tab.click("Build")
  tab.type("Name", "Second")
  scout_and_play(tab)
  reload(tab)
  tab.click("Kitchens")
  remove_at(tab, 1)
  wait_for_scouts(tab)
  expect tab.texts(css("aside h2")) == ["Bare Floor"] and played(tab) == ["book"]
  expect plain_address() == link_to(bare_floor())
  remove_at(tab, 1)
  wait_for_scouts(tab)
  expect tab.address() == "/?kitchen=3" and tab.has_text(css("aside hgroup"), "Kitchen 3.")
}

test "if what was saved doesn't tell which was played before, it's the numbered one, or the first" {
  set_time_limit(120s)
  (progress, address) =
    each<(Text?, Text)>((`{"last_played":3,"records":[]}`, "/?kitchen=3"), (none, "/?kitchen=1"))

  [a, b, c] =
    ["A", "B", "C"].map(name => link.code_of(bare_floor_named(name))) else panic("there are three")
  tab = open_blank_tab()
  tab.store(:local, "progress", progress)
  tab.store(:local, "home_made", "{a} \{}\n\n{b} \{}\n\n{c} \{}\n\nlast {c}\n")
  visit(tab, "/")
  expect tab.texts(css("aside h2")) == ["C"]
  tab.click("Kitchens")
  remove_at(tab, 1)
  expect tab.address() == address and home_made(tab) == ["B", "A"]
}

// A kitchen, as the model below knows it. "So" is a word in each of those that it opens.
type Known = numbered(Int) | named(Text)

fn address_of(kitchen: Known) -> Text {
  match kitchen {
    :numbered(number) => "/?kitchen={number}"
    :named(name) => link_to(bare_floor_named(name))
  }
}

// Opens Kitchens, and returns this one's place under Home-made.
fn find_listed(tab: BrowserTab, name: Str) -> Int? {
  tab.click("Kitchens")
  home_made(tab).find_where(it => it.cut(' ').0 == name).map(it => it + 1)
}

type Step = open | choose_again | word | refused_word | undo | start_over | hint | rename

test "the kitchen last played is the one most recently opened or moved in, in any tab" {
  set_time_limit(300s)
  var rng = random.new(each(1..=3))
  kitchens: List<Known> = [:numbered(1), :numbered(2), :named("A"), :named("B"), :named("C")]

  // Its link shows the answer, and looking at that changes nothing.
  watcher = open_builder()
  var shown: List<Known> = [:named("A"), :numbered(2), :named("B")]
  tabs = shown.map(it => open_kitchen(address_of(it)))
  for tab in tabs { play(tab, ["so", "so"]) }

  // Each kitchen that has been opened or moved in, each time, with the latest last.
  var history: List<Known> = [:numbered(1)] + shown
  var steps = Step.all.flat_map(it => [it, it])
  rng.shuffle(edit steps)
  for count, step in steps {
    // A step shows the most in a kitchen that isn't already the one last played.
    var at = rng.below(tabs.size)
    if shown[at] == history[history.size - 1] { at = (at + 1) % tabs.size }
    tab = tabs[at]
    match step {
      :open => {
        shown[at] = kitchens[rng.below(kitchens.size)]
        visit(tab, address_of(shown[at]))
      }
      :choose_again => {
        tab.click("Kitchens")
        if tab.count(css(".chooser a[aria-current=true]")) == 0 {
          tab.click("Close")
          continue
        }

        tab.click(css(".chooser a[aria-current=true]"))
      }
      :word => play(tab, ["so"])
      :refused_word => play(tab, ["zzz"])
      :undo if tab.is_enabled("Undo") => tab.click("Undo")
      :start_over if tab.is_enabled("Start over") and played(tab).size <= 3 =>
        tab.click("Start over")
      :undo | :start_over => continue
      :hint => {
        tab.type("Your word", "")
        take_hint(tab)
      }
      :rename => {
        :named(name) = copy shown[at] else continue
        if find_listed(tab, name) is some(place) {
          rename_at(tab, place, "N{count}")
          shown[at] = :named("N{count}")
          history = history.map(it => if it == :named(name) { shown[at] } else { it })
        }

        tab.click("Close")
      }
    }

    if step is not :refused_word | :rename { history.push(shown[at]) }
    expect tab.address() == address_of(shown[at])
    expect watcher.attribute("Close the builder", "href")
      == address_of(history[history.size - 1])[1..]
  }

  expect plain_address() == address_of(history[history.size - 1])
}

test "whichever kitchen is removed, the one most recently played of the rest takes its place" {
  set_time_limit(300s)
  var rng = random.new(each(1..=3))
  var history: List<Known> = [:numbered(2), :named("A"), :named("B"), :named("C"), :named("D")]
  rng.shuffle(edit history)

  // The order of first visits, which is the list's, isn't the order of the last ones.
  history.append(rng.sample(history[..4].filter(it => it is :named(_)), 2))
  tab = open_kitchen(address_of(history[0]))
  for kitchen in history[1..] { visit(tab, address_of(kitchen)) }
  for _ in 0..4 {
    left = history.filter(it => it is :named(_))
    gone = if rng.below(3) == 0 { left[rng.below(left.size)] } else { left[left.size - 1] }
    :named(name) = gone else panic("it's home-made")
    remove_at(tab, find_listed(tab, name) else panic("it's listed"))
    history.retain(it => it != gone)
    expect tab.address() == address_of(history[history.size - 1])
    visit(tab, "/")
    expect tab.address() == address_of(history[history.size - 1])
  }
}

test "a tab that slept still knows which kitchen takes a removed one's place" {
  tab = open_kitchen(link_to(bare_floor()))
  tab.click("Kitchens")
  tab.store(:local, "progress", `{"last_played":2,"records":[]}`, is_heard: false)
  remove_at(tab, 1)
  expect tab.address() == "/?kitchen=2"
}

test "a tab that slept, and shows another's moves in place of its own, hasn't played" {
  tab = open_kitchen()
  play(tab, ["so"])
  elsewhere = `{"last_played":2,"records":[[1,{"words":["toss"]}]]}`
  tab.store(:local, "progress", elsewhere, is_heard: false)
  play(tab, ["it"])
  expect played(tab) == ["toss"] and plain_address() == "/?kitchen=2"
}
