import random
import test_tabs { css, open_tab, role, wait }
import ../building/samples { bare_floor }
import ../player {
  get_home, is_in_kitchen, link_to, open_kitchen, play, played, reload, shows_cracker_at, visit,
}

with test_tabs

test "a link opens its kitchen, which then plays as any other" {
  set_time_limit(120s)
  tab = open_kitchen(link_to(bare_floor()))
  expect tab.texts(css("aside h2")) == ["Bare Floor"] and played(tab) == []
  play(tab, ["yes"])
  expect tab.is_visible("No ant wears any of those letters.") and played(tab) == []
  play(tab, ["book", "look", "hook"])
  wait(3s)
  expect shows_cracker_at(tab, 380.0, 300.0)
  reload(tab)
  play(tab, ["zoo"])
  wait(1s)
  expect shows_cracker_at(tab, 460.0, 300.0) and tab.is_visible(role(:img, "3 of 3 stars"))
  visit(tab, "/")
  expect tab.is_visible("Home in 4 words!") and tab.address() == link_to(bare_floor())
}

test "a kitchen that doesn't exist gives the first" {
  for address in ["/?kitchen=0", "/?kitchen=65", "/?kitchen=pie"] {
    expect open_kitchen(address).is_visible("The First Crumb")
  }
}

test "the address names its kitchen before the scouts are back, and keeps its other parameters" {
  tab = open_tab("/?from=mail&kitchen=pie")
  expect tab.count(css("canvas")) == 0 and tab.address() == "/?kitchen=1&from=mail"
}

test "a reload stays in its kitchen, though another tab has opened a different one" {
  first = open_kitchen()
  expect first.address() == "/?kitchen=1"
  play(first, ["chess"])
  _ = open_kitchen("/?kitchen=2")
  first.reload()
  expect is_in_kitchen(first, 1) and played(first) == ["chess"]
}

test "Back and Forward keep their kitchens after a reload, and a wrong number gives the last" {
  set_time_limit(120s)
  tab = open_kitchen()
  get_home(tab)
  tab.click("Next kitchen")
  tab.reload()
  expect is_in_kitchen(tab, 2)
  tab.back()
  expect is_in_kitchen(tab, 1) and tab.is_visible("Home in 5 words!")
  tab.forward()
  expect is_in_kitchen(tab, 2)
  tab.visit("/?kitchen=65")
  expect is_in_kitchen(tab, 2)
}

type Step = open_named | open_unnamed | choose | reload | back | forward | open_in_other_tab

const unnamed: List<Text> = ["/", "/?kitchen=", "/?kitchen=0", "/?kitchen=65", "/?kitchen=pie"]

test "each step of a tab's history keeps its kitchen, whatever another tab does" {
  set_time_limit(180s)
  var rng = random.new(each(1..=4))
  (tab, other) = (open_kitchen(), open_kitchen())
  var history: List<Int> = [1], at = 0, last_played = 1
  var steps = Step.all.flat_map(it => [it, it, it])
  rng.shuffle(edit steps)
  for step in steps {
    // One of the first three kitchens, but not the one that's shown.
    elsewhere = (history[at] + rng.below(2)) % 3 + 1
    match step {
      :open_named => tab.visit("/?kitchen={elsewhere}")
      :open_unnamed => tab.visit(unnamed[rng.below(unnamed.size)])
      :choose => {
        tab.click("Kitchens")
        tab.click(css(".chooser a:nth-child({elsewhere})"))
      }
      :reload => tab.reload()
      :back if at > 0 => {
        tab.back()
        at -= 1
      }
      :forward if at + 1 < history.size => {
        tab.forward()
        at += 1
      }
      :back | :forward => continue
      :open_in_other_tab => { visit(other, "/?kitchen={elsewhere}") }
    }

    if step is :open_named | :open_unnamed | :choose {
      at += 1
      history.truncate(at)
      history.push(if step == :open_unnamed { last_played } else { elsewhere })
    }

    last_played = if step == :open_in_other_tab { elsewhere } else { history[at] }
    expect is_in_kitchen(tab, history[at])
  }

  for earlier in reverse history[..at] {
    tab.back()
    expect is_in_kitchen(tab, earlier)
  }

  for later in history[1..] {
    tab.forward()
    expect is_in_kitchen(tab, later)
  }
}
