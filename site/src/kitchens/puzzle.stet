// Kitchens that are ready to play. The page can get one only from `scout`.
import random
import ../building/limits { Blueprint, Name, kitchen_of, renamed }
import ../rules/delivery { Delivery }
import ../rules/kitchen { Kitchen }
import ../scouts/search
import ./crew
import ./plans

// That's eight rounds of the floor plans.
pub const last_number = 64
pub type Number = Int where 1 <= it <= last_number

const most_crews = 20

// A clumsy crew makes a long, dull delivery. So the first crew has to manage in this many words,
// and each one after it is allowed one more.
const brisk_words = 11

// Which kitchen it is. A home-made one is known by all that's in it.
pub type Id = numbered(Number) | home_made(Blueprint)

// A Puzzle can't exist without words that get its cracker home.
pub type Puzzle { pub readonly id: Id, pub readonly name: Text, pub readonly route: Delivery }
  claim @route.is_home()
  // In a home-made kitchen, those words were played in the very kitchen that was built.
  claim if @id is :home_made(blueprint) {
    limits.is_built_from(@route.kitchen, blueprint) and @name == blueprint.name
  }

pub fn Puzzle.kitchen(self) -> read Kitchen { @route.kitchen }

// How many words the scouts needed.
pub fn Puzzle.par(self) -> Size { @route.hauls.size }

// The scouts' way still holds, so they needn't go again. One of the 64 keeps its name.
pub fn Puzzle.rename(edit self, name: Name) {
  claim @route == old @route
  claim if old @id is :home_made(blueprint) {
    @id == :home_made(renamed(blueprint, name))
  } else {
    self == old self
  }

  :home_made(blueprint) = @id else return
  @id = :home_made(renamed(blueprint, name))
  @name = name
}

pub fn scout(id: Id) -> Puzzle? {
  claim if result is some(found) { found.id == id }

  match id {
    :numbered(number) => scout_numbered(number)
    :home_made(blueprint) => {
      Puzzle {
        id,
        name: blueprint.name,
        route: try search.for_home_made(Delivery(kitchen_of(blueprint))),
      }
    }
  }
}

// Deals one crew after another, until the scouts get the cracker home with one. A number always
// gives the same kitchen.
fn scout_numbered(number: Number) -> Puzzle? {
  claim if result is some(found) { found.id == :numbered(number) }

  plan = plan_for(number)
  var rng = random.new(number)
  for attempt in 0..most_crews {
    ants = crew.deal(edit rng, number > 2)
    kitchen = Kitchen { things: plan.things, start: plan.start, nest: plan.nest, crew: ants }
    route = search.for_numbered(Delivery(kitchen), brisk_words + attempt) else continue
    return Puzzle { id: :numbered(number), name: plan.name, route }
  }

  none
}

// The plans come round again and again, and are mirrored every other time.
pub fn plan_for(number: Number) -> plans.Plan {
  plan = plans.all[(number - 1) % plans.all.size]
  if (number - 1) / plans.all.size % 2 == 0 { plan } else { plan.mirrored() }
}
