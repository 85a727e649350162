// What the tests of the Home-made list share. A kitchen's place in it counts from 1.
import test_tabs { BrowserTab, css, role }

pub fn home_made(tab: BrowserTab) -> List<Text> { tab.texts(css(".home-made a")) }

pub fn open_rename(tab: BrowserTab, place: Int) {
  tab.click(css(".home-made li:nth-child({place}) [aria-label^=Rename]"))
}

pub fn rename_at(tab: BrowserTab, place: Int, name: Str) {
  open_rename(tab, place)
  tab.type("New name", name)
  tab.press("enter")
}

pub fn is_back_at_rename(tab: BrowserTab, name: Str) -> Bool {
  tab.is_visible(role(:dialog, "Kitchens"))
    and not tab.is_visible("New name")
    and tab.is_focused("Rename {name}")
}

pub fn remove_at(tab: BrowserTab, place: Int) {
  tab.click(css(".home-made li:nth-child({place}) [aria-label^=Remove]"))
  tab.click("Remove it")
}

// Opens Kitchens too.
pub fn rename_newest(tab: BrowserTab, name: Str) {
  tab.click("Kitchens")
  rename_at(tab, 1, name)
}
