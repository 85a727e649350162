// When Build asks before it replaces the draft.
import test_tabs { css, role, wait }
import ../building/samples { bare_floor, bare_floor_named }
import ../lister { home_made, remove_at, rename_at }
import ../maker { center, close_builder, is_offered, open_builder, scout_and_play, send_scouts }
import ../player {
  choose_kitchen, copied_address, is_in_kitchen, link_to, open_kitchen, visit, wait_for_scouts,
}

with test_tabs

test "Build asks only before it replaces edits that haven't been played" {
  set_time_limit(120s)
  tab = open_builder()
  tab.back()
  wait_for_scouts(tab)
  tab.click("Build")
  tab.type("Name", "Mine")
  visit(tab, "/?kitchen=2")
  tab.click("Build")
  expect tab.is_visible("Replace your draft?")
  tab.press("escape")
  expect tab.is_visible("Your word") and tab.count(role(:dialog)) == 0
  tab.click("Build")
  tab.click("Open my draft")
  expect tab.value("Name") == "Mine" and tab.count(role(:dialog)) == 0
  scout_and_play(tab)
  tab.click("Build")
  tab.type("Name", "Mine too")
  visit(tab, "/?kitchen=2")
  tab.click("Build")
  tab.click("Replace it")
  expect tab.value("Name") == "Around the Corner"
}

test "Back calls off Build's question, and leaves the draft as it was" {
  set_time_limit(120s)
  tab = open_builder()
  tab.type("Name", "Mine")
  close_builder(tab)
  choose_kitchen(tab, 2)
  tab.click("Build")
  expect tab.is_visible("Replace your draft?")
  tab.back()
  expect is_in_kitchen(tab, 1) and not tab.is_visible("Replace your draft?")
  tab.click("Build")
  tab.click("Open my draft")
  expect tab.value("Name") == "Mine"
}

test "the keys reach the picture, however the question about a draft was answered" {
  tab = open_builder()
  tab.type("Name", "Mine")
  tab.back()
  wait_for_scouts(tab)
  tab.press_in("Build", "enter")
  tab.press_in(each("Open my draft", "Replace it"), "enter")
  tab.press("right")
  expect center(tab) == "141 250"
}

test "Build asks about a draft whose kitchen was left before it appeared" {
  set_time_limit(120s)
  tab = open_builder()
  tab.type("Name", "Mine")
  _ = send_scouts(tab)
  tab.click("Play")
  expect tab.is_visible("The scouts are looking for a way through this home-made kitchen…")
  tab.back()
  close_builder(tab)
  tab.click("Build")
  expect tab.is_visible("Replace your draft?")
  tab.click("Open my draft")
  expect tab.value("Name") == "Mine"
  scout_and_play(tab)
  tab.click("Kitchens")
  expect home_made(tab) == ["Mine"]
  tab.click("Close")
  tab.click("Build")
  expect not tab.is_visible("Replace your draft?") and tab.value("Name") == "Mine"
}

test "Build doesn't ask about a draft that has been edited into a kitchen that's listed" {
  set_time_limit(120s)
  tab = open_kitchen(link_to(bare_floor()))
  visit(tab, link_to(bare_floor_named("Twin")))
  tab.click("Build")
  tab.type("Name", "Bare Floor")
  close_builder(tab)
  tab.click("Build")
  expect not tab.is_visible("Replace your draft?") and tab.value("Name") == "Twin"
}

test "a draft counts as played if its link was, in any tab" {
  tab = open_builder()
  tab.type("Name", "Mine")
  _ = send_scouts(tab)
  tab.click("Copy link")
  other = open_kitchen(copied_address(tab))
  expect is_offered(tab) and tab.is_enabled("Undo")
  other.click("Build")
  expect other.value("Name") == "Mine"
}

// What can come after the scouts have got through a draft.
table Sequel              | lists_it: Bool {
  only_copy_its_link      | false
  play_and_go_back        | false
  play_and_close_the_tab  | false
  play_and_choose_another | false
  play_and_leave_the_page | false
  play_with_storage_full  | false
  play_and_wait           | true
  play_and_reload         | true
  open_its_link_elsewhere | true
}

// What can become of a kitchen that has been listed.
type Fate = kept | renamed | removed

test "Build asks about an edited draft just if it has never been under Home-made" {
  set_time_limit(300s)
  sequel = Sequel.all[each(0..Sequel.all.size)]
  tab = open_builder()
  tab.type("Name", "Mine")
  _ = send_scouts(tab)
  tab.set_storage_full(sequel == :play_with_storage_full)
  tab.click(
    if sequel is :only_copy_its_link | :open_its_link_elsewhere { "Copy link" } else { "Play" }
  )
  match sequel {
    :only_copy_its_link | :play_and_wait | :play_with_storage_full => {}
    :play_and_go_back => tab.back()
    :play_and_close_the_tab => tab.close()
    :play_and_choose_another => {
      tab.click("Kitchens")
      tab.click(css(".chooser a:nth-child(2)"))
    }
    :play_and_leave_the_page => tab.visit("/?kitchen=2")
    :play_and_reload => tab.reload()
    :open_its_link_elsewhere => _ = open_kitchen(copied_address(tab))
  }

  wait(1s)
  later = open_kitchen("/?kitchen=1")
  later.click("Kitchens")
  expect home_made(later) == if sequel.lists_it { ["Mine"] } else { [] }
  if sequel.lists_it {
    match each(Fate.kept, :renamed, :removed) {
      :kept => {}
      :renamed => rename_at(later, 1, "Ours")
      :removed => remove_at(later, 1)
    }
  }

  later.click("Close")
  later.click("Build")
  expect later.is_visible("Replace your draft?") == not sequel.lists_it
  if not sequel.lists_it { later.click("Open my draft") }
  expect later.value("Name") == if sequel.lists_it { "The First Crumb" } else { "Mine" }
}
