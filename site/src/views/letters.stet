// The letters that the draft's ants wear.
import icons { Icon }
import ../building/design { Design }
import ../picture/load { capital, color_of }
import ../rules/ant { Letter }
import ../state/builder
import ./keys { in_degrees }

// A crew is always dealt in this order.
const grips: List<Text> = [
  "Front", "Back", "Left", "Right", "Front left", "Front right", "Back left", "Back right",
]

pub view Letters(design: Design) {
  <div class="letters" role="group" aria-labelledby="letters">
    <h3 id="letters">"The ants' letters"</h3>
    <div class="keys">
      for i, member in design.crew key i {
        <label title="{grips[i]} ant">
          <select
            aria-label="{grips[i]} ant"
            aria-invalid={builder.faults.has(:same_letter(member.letter))}
            style.background-color={color_of(design.crew, member)}
            value={Int(member.letter)}
            on.change={builder.set_letter(i, Letter(value))}
          >
            for letter in Int('a')..=Int('z') {
              <option value={letter}>{capital(u8(letter))}</option>
            }
          </select>
          <span class="way" style.rotate="{in_degrees(member.heading(design.pose().angle))}deg">
            <Icon name={icons.arrow_right}/>
          </span>
        </label>
      }
    </div>
  </div>
}
