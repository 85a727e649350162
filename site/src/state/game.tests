import random
import test_tabs { BrowserTab, css, open_tab }
import ../player { get_home, open_kitchen, played, wait_for_scouts }

with test_tabs

// The page shows this kitchen, and its address names it.
fn is_in_kitchen(tab: BrowserTab, wanted: Int) -> Bool {
  wait_for_scouts(tab)
  tab.has_text(css("aside hgroup"), "Kitchen {wanted}.") and tab.address() == "/?kitchen={wanted}"
}

test "a reload stays in its kitchen, though another tab has opened a different one" {
  first = open_kitchen()
  expect first.address() == "/?kitchen=1"
  player.play(first, ["chess"])
  _ = open_kitchen("/?kitchen=2")
  first.reload()
  expect is_in_kitchen(first, 1) and played(first) == ["chess"]
}

test "Back and Forward keep their kitchens after a reload, and a wrong number gives the last" {
  set_time_limit(120s)
  tab = open_kitchen()
  get_home(tab)
  tab.click("Next kitchen")
  tab.reload()
  expect is_in_kitchen(tab, 2)
  tab.back()
  expect is_in_kitchen(tab, 1) and tab.is_visible("Home in 5 words!")
  tab.forward()
  expect is_in_kitchen(tab, 2)
  tab.visit("/?kitchen=65")
  expect is_in_kitchen(tab, 2)
}

type Step = open_named | open_unnamed | choose | reload | back | forward | open_in_other_tab

const unnamed: List<Text> = ["/", "/?kitchen=", "/?kitchen=0", "/?kitchen=65", "/?kitchen=pie"]

test "each step of a tab's history keeps its kitchen, whatever another tab does" {
  set_time_limit(180s)
  var rng = random.new(each(1..=4))
  (tab, other) = (open_kitchen(), open_kitchen())
  var history: List<Int> = [1], at = 0, last_played = 1
  var steps = Step.all.flat_map(it => [it, it, it])
  rng.shuffle(edit steps)
  for step in steps {
    // One of the first three kitchens, but not the one that's shown.
    elsewhere = (history[at] + rng.below(2)) % 3 + 1
    match step {
      :open_named => tab.visit("/?kitchen={elsewhere}")
      :open_unnamed => tab.visit(unnamed[rng.below(unnamed.size)])
      :choose => {
        tab.click("Kitchens")
        tab.click(css(".chooser a:nth-child({elsewhere})"))
      }
      :reload => tab.reload()
      :back if at > 0 => {
        tab.back()
        at -= 1
      }
      :forward if at + 1 < history.size => {
        tab.forward()
        at += 1
      }
      :back | :forward => continue
      :open_in_other_tab => {
        other.visit("/?kitchen={elsewhere}")
        wait_for_scouts(other)
      }
    }

    if step is :open_named | :open_unnamed | :choose {
      at += 1
      history.truncate(at)
      history.push(if step == :open_unnamed { last_played } else { elsewhere })
    }

    last_played = if step == :open_in_other_tab { elsewhere } else { history[at] }
    expect is_in_kitchen(tab, history[at])
  }

  for earlier in reverse history[..at] {
    tab.back()
    expect is_in_kitchen(tab, earlier)
  }

  for later in history[1..] {
    tab.forward()
    expect is_in_kitchen(tab, later)
  }
}

test "the address names its kitchen before the scouts are back, and keeps its other parameters" {
  tab = open_tab("/?from=mail&kitchen=pie")
  expect tab.count(css("canvas")) == 0 and tab.address() == "/?kitchen=1&from=mail"
}
