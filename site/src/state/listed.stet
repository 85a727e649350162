// Removing or renaming a kitchen that's listed under Home-made. The address can't go on naming it
// as it was, or a reload would bring that back.
import router
import ../building/limits { Blueprint, Name, renamed }
import ./address
import ./game
import ./saved

pub fn remove(blueprint: Blueprint) {
  saved.forget(blueprint)
  if is_in_address(blueprint) { router.replace(address.of(saved.kitchen_last_played())) }
}

pub fn rename(blueprint: Blueprint, name: Name) {
  if name == blueprint.name { return }
  saved.rename(blueprint, name)

  // The game and the address change together, so the kitchen isn't opened again.
  if is_in_address(blueprint) {
    game.take_name(name)
    router.replace(address.of(:home_made(renamed(blueprint, name))))
  }

  // This tab may have slept through some moves, or be showing the name that's just been given back.
  game.catch_up()
}

fn is_in_address(blueprint: Blueprint) -> Bool { address.place == :kitchen(:home_made(blueprint)) }
