// A key for each ant. It shows what that ant's next tug would do, and types its letter.
import icons { Icon }
import ../picture/load { capital, color_of }
import ../rules/geometry { full_turn }
import ../rules/kitchen { Kitchen }
import ../rules/tug { Tug, tug }
import ../state/typing

const compass: List<Text> = [
  "right", "down and right", "down", "down and left", "left", "up and left", "up", "up and right",
]

pub view Keys(kitchen: Kitchen) {
  // The ants turn with the cracker, so this allows for the letters that have been typed.
  live from = typing.preview?.end else kitchen.start

  <div class="keys" role="group" aria-label="The ants">
    for member in kitchen.crew key member.letter {
      <Key next={tug(kitchen, member, @from)} color={color_of(kitchen.crew, member)}/>
    }
  </div>
}

view Key(next: Tug, color: Literal) {
  <button
    type="button"
    class="plain key"
    class.blocked={next.steps == 0}
    aria-label={describe(next)}
    title={describe(next)}
    on.click={typing.add("{Char(next.ant.letter)}")}
  >
    <span class="tile worn" style.background-color={color}>{capital(next.ant.letter)}</span>
    <span class="way" style.rotate="{in_degrees(next.ant.heading(next.from.angle))}deg">
      <Icon name={icons.arrow_right}/>
    </span>
    <small>
      if next.steps == 0 {
        "blocked"
      } else if next.ant.spin() == 0 {
        "straight"
      } else {
        <Icon name={if next.ant.spin() > 0 { icons.rotate_cw } else { icons.rotate_ccw }}/>
        "{turn_of(next)}°"
      }
    </small>
  </button>
}

fn describe(next: Tug) -> Text {
  (member, cracker_angle) = (next.ant, next.from.angle)
  way = compass[(member.heading(cracker_angle) * 8 + full_turn / 2) / full_turn % 8]
  pull = "{capital(member.letter)} pulls {way}"
  if next.steps == 0 { return "{pull}, but a wall blocks it" }
  ending = if next.was_stopped() { ", until a wall stops it" } else { "" }
  if member.spin() == 0 { return pull + ending }
  way_round = if member.spin() > 0 { "clockwise" } else { "counterclockwise" }
  "{pull}, turning {turn_of(next)}° {way_round}{ending}"
}

// How many degrees the tug turns the cracker.
fn turn_of(next: Tug) -> Int { in_degrees(next.ant.spin().abs() * next.steps) }

pub fn in_degrees(angle: Int) -> Int { (angle * 360 + full_turn / 2) / full_turn }
