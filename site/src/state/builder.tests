import test_tabs { css, wait }
import ../lister { home_made, remove_at, rename_at }
import ../maker { open_builder, send_scouts }
import ../player { copied_address, open_kitchen }

with test_tabs

// What can come after the scouts have got through a draft.
table Sequel              | lists_it: Bool {
  only_copy_its_link      | false
  play_and_go_back        | false
  play_and_close_the_tab  | false
  play_and_choose_another | false
  play_and_leave_the_page | false
  play_with_storage_full  | false
  play_and_wait           | true
  play_and_reload         | true
  open_its_link_elsewhere | true
}

// What can become of a kitchen that has been listed.
type Fate = kept | renamed | removed

test "Build asks about an edited draft just if it has never been under Home-made" {
  set_time_limit(300s)
  sequel = Sequel.all[each(0..Sequel.all.size)]
  tab = open_builder()
  tab.type("Name", "Mine")
  _ = send_scouts(tab)
  tab.set_storage_full(sequel == :play_with_storage_full)
  tab.click(
    if sequel is :only_copy_its_link | :open_its_link_elsewhere { "Copy link" } else { "Play" }
  )
  match sequel {
    :only_copy_its_link | :play_and_wait | :play_with_storage_full => {}
    :play_and_go_back => tab.back()
    :play_and_close_the_tab => tab.close()
    :play_and_choose_another => {
      tab.click("Kitchens")
      tab.click(css(".chooser a:nth-child(2)"))
    }
    :play_and_leave_the_page => tab.visit("/?kitchen=2")
    :play_and_reload => tab.reload()
    :open_its_link_elsewhere => _ = open_kitchen(copied_address(tab))
  }

  wait(1s)
  later = open_kitchen("/?kitchen=1")
  later.click("Kitchens")
  expect home_made(later) == if sequel.lists_it { ["Mine"] } else { [] }
  if sequel.lists_it {
    match each(Fate.kept, :renamed, :removed) {
      :kept => {}
      :renamed => rename_at(later, 1, "Ours")
      :removed => remove_at(later, 1)
    }
  }

  later.click("Close")
  later.click("Build")
  expect later.is_visible("Replace your draft?") == not sequel.lists_it
  if not sequel.lists_it { later.click("Open my draft") }
  expect later.value("Name") == if sequel.lists_it { "The First Crumb" } else { "Mine" }
}
