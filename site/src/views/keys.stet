// A key for each ant. It shows what that ant's next tug would do, and types its letter.
import icons { Icon }
import ../picture/load { capital, color_of }
import ../rules/ant { Ant }
import ../rules/geometry { Angle, full_turn }
import ../rules/tug { steps_in_tug }
import ../state/draft

const compass: List<Text> = [
  "right", "down and right", "down", "down and left", "left", "up and left", "up", "up and right",
]

pub view Keys(crew: [Ant]) {
  // The ants turn with the cracker, so this allows for the letters that have been typed.
  live angle = draft.preview?.end.angle else 0

  <div class="keys" role="group" aria-label="The ants">
    for member in crew key member.letter {
      <button
        type="button"
        class="plain key"
        aria-label={describe(member, @angle)}
        title={describe(member, @angle)}
        on.click={draft.add("{Char(member.letter)}")}
      >
        <span class="tile worn" style.background-color={color_of(crew, member)}>
          {capital(member.letter)}
        </span>
        <span class="way" style.rotate="{in_degrees(member.heading(@angle))}deg">
          <Icon name={icons.arrow_right}/>
        </span>
        <small>
          if member.spin() == 0 {
            "straight"
          } else {
            <Icon name={if member.spin() > 0 { icons.rotate_cw } else { icons.rotate_ccw }}/>
            "{turn_of(member)}°"
          }
        </small>
      </button>
    }
  </div>
}

fn describe(member: Ant, cracker_angle: Angle) -> Text {
  way = compass[(member.heading(cracker_angle) * 8 + full_turn / 2) / full_turn % 8]
  pull = "{capital(member.letter)} pulls {way}"
  if member.spin() == 0 { return pull }
  "{pull}, turning {turn_of(member)}° {if member.spin() > 0 { "clockwise" } else { "counterclockwise" }}"
}

// How many degrees a whole tug turns the cracker.
fn turn_of(member: Ant) -> Int { in_degrees(member.spin().abs() * steps_in_tug) }

fn in_degrees(angle: Int) -> Int { angle * 360 / full_turn }
