// What the page tests share. In kitchen 1 the cracker starts at (140, 250), facing right. S pulls
// it ahead, I back, N to its left and C to its right. D and A pull left and right at its front
// corners.
import json
import test_tabs { BrowserTab, TestColor, becomes_true, css, open_blank_tab, open_tab }
import ./building/design { Design }
import ./building/link

pub fn open_kitchen(address: Str = "/", browser: Str = "tab") -> BrowserTab {
  tab = open_tab(address, browser: browser)
  tab.set_frame_rate(10)
  wait_for_scouts(tab)
  tab
}

// Opens the page in a browser that already has this progress saved.
pub fn open_saved(progress: Str, address: Str = "/") -> BrowserTab {
  tab = open_blank_tab()
  tab.store(:local, "progress", progress)
  tab.visit(address)
  tab.set_frame_rate(10)
  wait_for_scouts(tab)
  tab
}

// The saved progress of a player who has played just these words, in this kitchen.
pub fn saved_game(number: Int, words: [Text]) -> Text {
  json.fill(`{"records":[[?,{"words":?}]]}`, number, words)
}

// Changes what's saved, as another tab would. A tab that's asleep doesn't hear of it.
pub fn replace_stored(tab: BrowserTab, key: Str, from: Str, to: Str, is_heard: Bool = true) {
  tab.store(
    :local,
    key,
    tab.stored(:local, key).map(it => it.replace(from, to)),
    is_heard: is_heard,
  )
}

pub fn visit(tab: BrowserTab, address: Str) {
  tab.visit(address)
  wait_for_scouts(tab)
}

pub fn reload(tab: BrowserTab) {
  tab.reload()
  wait_for_scouts(tab)
}

pub fn choose_kitchen(tab: BrowserTab, place_in_round: Int) {
  tab.click("Kitchens")
  tab.click(css(".chooser a:nth-child({place_in_round})"))
  wait_for_scouts(tab)
}

pub fn link_to(design: Design) -> Text { "/?m={link.code_of(design)}" }

// The link that was copied, without its scheme and host.
pub fn copied_address(tab: BrowserTab) -> Text {
  whole = tab.copied() else panic("nothing was copied")
  expect whole.starts_with("http")
  "/" + whole.split('/').list()[3..].join("/")
}

pub fn wait_for_scouts(tab: BrowserTab) {
  expect becomes_true(5s, () => tab.count(css("#action")) == 1)
}

// The page shows this kitchen, and its address names it.
pub fn is_in_kitchen(tab: BrowserTab, wanted: Int) -> Bool {
  wait_for_scouts(tab)
  tab.has_text(css("aside hgroup"), "Kitchen {wanted}.") and tab.address() == "/?kitchen={wanted}"
}

pub fn play(tab: BrowserTab, words: [Text]) {
  for word in words {
    tab.type("Your word", word)
    tab.press_in("Your word", "enter")
  }
}

// The field has to be empty, and is left with the scouts' word in it.
pub fn take_hint(tab: BrowserTab) {
  tab.click("Hint")
  expect becomes_true(1s, () => tab.value("Your word") != "")
}

pub fn played(tab: BrowserTab) -> List<Text> {
  tab.texts(css(".played li")).map(it => it.replace(" ", "").lower_ascii())
}

// A canvas that's read by the kitchen's own pixels.
pub type Canvas { tab: BrowserTab, id: Text, scale: F64 }

pub fn Canvas.new(tab: BrowserTab, id: Str) -> Canvas {
  Canvas { tab, id, scale: tab.bounding_box(css(id)).width / 900.0 }
}

pub fn Canvas.at(self, x: F64, y: F64) -> TestColor {
  @tab.color_at(css(@id), x * @scale, y * @scale)
}

// The color that a canvas has at a point of the kitchen.
pub fn color_at(tab: BrowserTab, canvas: Str, x: F64, y: F64) -> TestColor {
  Canvas(tab, canvas).at(x, y)
}

pub fn hex(color: TestColor) -> Text { color.r.hex(2) + color.g.hex(2) + color.b.hex(2) }

// Whether the cracker is painted with its center here, lying level.
pub fn shows_cracker_at(tab: BrowserTab, x: F64, y: F64) -> Bool {
  [-1.0, 1.0].all(side => {
    is_biscuit(color_at(tab, "#action", x + side * 30.0, y + side * 31.0))
      and not is_biscuit(color_at(tab, "#action", x + side * 30.0, y + side * 37.0))
      and is_biscuit(color_at(tab, "#action", x + side * 55.0, y + side * 19.0))
      and not is_biscuit(color_at(tab, "#action", x + side * 61.0, y + side * 19.0))
  })
}

fn is_biscuit(color: TestColor) -> Bool { color.a == 255 and color.r > 190 and 130 < color.g < 210 }

// Worked out by hand for kitchen 1. A C lines the cracker up with the gap, fifteen tugs by S take
// it across, and one more C leaves it at (740, 330), which is 22 pixels from the middle of the
// nest.
pub const way_home: List<Text> = ["chess", "possess", "possess", "stress", "chess"]

pub fn get_home(tab: BrowserTab) {
  play(tab, way_home)
  expect becomes_true(10s, () => tab.is_visible("Next kitchen"))
}
