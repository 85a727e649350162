// Which item of the draft is chosen, with its place and size.
import icons { Icon }
import ../building/design { Design }
import ../building/measures { Measure }
import ../building/wording
import ../state/builder

pub view Chosen(design: Design) {
  live items = design.items()

  <div class="chosen" tabindex="-1">
    <label class="item">
      "Chosen"
      <select
        value={Int(@items.find(builder.chosen) else 0)}
        on.change={builder.choose(@items[value])}
      >
        for i, item in @items key i {
          <option value={i}>{wording.capitalized(wording.name_of(item, design))}</option>
        }
      </select>
    </label>
    if builder.chosen == :cracker {
      <button on.click={builder.turn_cracker()}><Icon name={icons.rotate_cw}/>"Turn"</button>
    } else {
      <button disabled={builder.chosen == :nest} on.click={builder.remove_chosen()}>
        <Icon name={icons.trash_2}/>"Remove"
      </button>
    }
    <div class="measures" key={builder.chosen}>
      for measure in measures.of_item(design, builder.chosen) {
        <Field measure={measure} pixels={measure.in_box(design.box_of(builder.chosen))}/>
      }
    </div>
  </div>
}

// The picture follows each digit, so nothing that's typed is left waiting in the field.
view Field(measure: Measure, pixels: Int) {
  <label>
    {measure.label}
    <input
      inputmode="numeric"
      autocomplete="off"
      value={if builder.typed is some((it, text)) and it == measure { text } else { "{pixels}" }}
      on.input={builder.type_measure(measure, value)}
      on.keydown.enter={builder.end(:typing(measure))}
      on.blur={builder.end(:typing(measure))}
    />
  </label>
}
