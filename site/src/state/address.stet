// What the page's address names, and the addresses that it can have.
import browser
import router
import ../building/limits { Blueprint }
import ../building/link { Problem }
import ../kitchens/puzzle { Id, Number }
import ./builder
import ./saved

pub type Place = kitchen(Id) | bad_link(Problem) | builder

pub const of_builder: Href = "?kitchen=draft"

live named: Place? = read_address()
pub live place: Place = @named else :kitchen(saved.kitchen_last_played())

// Any tab can change the kitchen last played, so only the address can keep this tab in its own.
task name_kitchen {
  run while @named is none

  // A home-made kitchen's address is just its link.
  id = saved.kitchen_last_played()
  router.replace(if id is :numbered(_) { router.with_current_query(of(id)) } else { of(id) })
}

// A home-made kitchen's parameter has one letter, so that a link is known for one however short
// it's cut.
fn read_address() -> Place? {
  if router.query("m") is some(code) {
    return Place.kitchen(:home_made(link.blueprint_in(code))) catch problem { :bad_link(problem) }
  }

  kitchen = try router.query("kitchen")
  if kitchen == "draft" and builder.design is not none { return :builder }
  :kitchen(:numbered(try Number.of(try kitchen.to_int())))
}

pub fn of(id: Id) -> Href {
  match id {
    :numbered(number) => "?kitchen={number}"
    :home_made(blueprint) => "?m={link.code_of(blueprint)}"
  }
}

// The whole link, to send to a friend.
pub fn whole_link(blueprint: Blueprint) -> Text {
  "{window.origin}{router.url.cut('?').0.cut('#').0}{of(:home_made(blueprint))}"
}
