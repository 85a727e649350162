// The kitchen that's being built. There's one draft, which is kept in the browser for all its tabs.
import json { Json }
import router
import storage
import extra/undo
import ../building/adding
import ../building/design { Design, Item }
import ../building/limits { Fault }
import ../building/measures { Measure }
import ../building/moves { Handle }
import ../building/wording
import ../kitchens/puzzle { Id, Puzzle }
import ../rules/ant { Letter }
import ../rules/kitchen { Look }
import ./address
import ./saved

// `base` is the design as it was copied, or last played.
data Draft { design: Design, base: Design }
Draft is Json

// An edit that goes on for a while, and is one step for Undo.
pub type Stroke = single | naming | typing(Measure) | dragging | nudging

// What Undo brings back.
data Step { design: Design, chosen: Item }

data Begun { stroke: Stroke, before: Step }

live slot = storage.slot<Draft?>("draft", none, on.outside_change: follow_other_tab())
pub live design: Design? = @slot.value?.design
pub live faults: List<Fault> = @design.map(it => limits.faults_of(it)) else []

var wanted = Item.cracker

pub live chosen: Item = if @design is some(it) and it.items().has(@wanted) {
  @wanted
} else {
  :cracker
}

// Why the last edit was refused, or stopped short.
pub var refusal: Text? = none

// What's in the field that's being typed in, which may not be a number yet.
pub var typed: (Measure, Text)? = none

var history = undo.History<Step>.new()
var begun: Begun? = none

// The design as this tab's last edit left it.
var edited: Design? = none

live is_midway = @begun is some(it) and some(it.before.design) != @design
pub live can_undo = @history.can_undo() or @is_midway

pub fn has_unplayed_edits() -> Bool {
  @slot.read_again()
  draft = @slot.value else return false

  // An edit can make the draft into a kitchen that was listed earlier.
  draft.design != draft.base and not saved.home_made_kitchens.any(it => it == draft.design)
}

pub fn open_copy(puzzle: Puzzle) {
  copied = Design.copy_of(puzzle.kitchen(), puzzle.name)
  @slot.set(Draft { design: copied, base: copied })
  forget_steps()
  choose(:cracker)
  open()
}

pub fn open() { router.push(address.of_builder) }

// Opening the draft's kitchen counts as playing it. But if the Home-made list couldn't be saved,
// the draft is still the only lasting copy.
pub fn note_opened(id: Id) {
  if id is :home_made(blueprint) and saved.is_shelf_saved { note_played(blueprint) }
}

pub fn note_played(played: Design) {
  @slot.read_again()
  if @design == some(played) { @slot.set(Draft { design: played, base: played }) }
}

// Undo mustn't take back another tab's edits. One that only plays the draft makes none.
fn follow_other_tab() {
  if @design != @edited { forget_steps() }
}

fn forget_steps() {
  end_any()
  @history.clear()
}

pub fn choose(item: Item) {
  end_any()
  @wanted = item
  @refusal = none
}

pub fn choose_next() {
  items = @design.map(it => it.items()) else return
  choose(
    items[((items.find(@chosen) else panic("the chosen item is one of them")) + 1) % items.size]
  )
}

pub fn add(look: Look) {
  count = @design?.pieces.size else return
  go_on(:single, it => adding.add(edit it, look))
  if @is_midway { choose(:piece(count)) }
  end_any()
}

pub fn remove_chosen() {
  :piece(index) = @chosen else return
  change(it => _ = it.pieces.remove(index))

  // This isn't another thing, so that a second press can't remove one by mistake.
  choose(:cracker)
}

pub fn turn_cracker() { change(it => it.quarters = (it.quarters + 1) % 4) }

pub fn set_letter(index: Size, letter: Letter) { change(it => it.crew[index].letter = letter) }

fn change(make: fn(edit Design)) {
  go_on(:single, it => {
    make(edit it)
    none
  })

  end_any()
}

pub fn type_name(name: Str) {
  go_on(:naming, it => {
    it.name = name
    none
  })
}

pub fn type_measure(measure: Measure, text: Str) {
  (item, value) = (@chosen, text.trim().to_int())
  go_on(:typing(measure), it => measures.set(edit it, item, measure, try value))
  if @begun is none { return }
  @typed = (measure, text)
  if value is none and not text.is_blank() {
    @refusal = "{measure.label} has to be a whole number of pixels."
  }
}

pub fn grab(item: Item) {
  choose(item)
  go_on(:dragging, _ => none)
}

// The distances are from where the drag began. It's over if any other edit has come since.
pub fn drag(handle: Handle?, across: Int, down: Int) {
  if @begun?.stroke != some(:dragging) { return }
  item = @chosen
  go_on(:dragging, it => {
    if (item, handle) is (:piece(index), some(held)) {
      moves.stretch(edit it, index, held, across, down)
    } else {
      moves.slide(edit it, item, across, down)
    }
  })
}

pub fn cancel_drag() {
  if @begun?.stroke == some(:dragging) { go_on(:dragging, _ => none) }
  end(:dragging)
}

// A key that's held down goes on with the same stroke.
pub fn nudge(across: Int, down: Int, is_repeat: Bool) {
  if not is_repeat { end_any() }
  item = @chosen
  go_on(:nudging, it => moves.slide(edit it, item, across, down))
}

// Each part of a stroke is made afresh, to the design as it was when the stroke began, except that
// nudges add up. `make` returns the limit that held it back, if one did.
fn go_on(stroke: Stroke, make: fn(edit Design) -> Fault?) {
  seen = current() else return
  if @begun?.stroke != some(stroke) {
    end_any()
    @begun = Begun { stroke, before: Step { design: seen, chosen: @chosen } }
  }

  var changed = copy if @begun is some(it) and stroke != :nudging { it.before.design } else { seen }
  @refusal = make(edit changed).map(it => wording.reason(it, changed))
  save(changed)
}

pub fn end(stroke: Stroke) {
  if @begun?.stroke == some(stroke) { end_any() }
}

fn end_any() {
  if @is_midway and @begun is some(it) { @history.record(it.before) }
  @begun = none
  @typed = none
}

pub fn undo_edit() {
  var step = Step { design: current() else return, chosen: @chosen }
  end_any()
  if not @history.undo(edit step) { return }
  save(step.design)
  choose(step.chosen)
}

// A tab that slept through another's edits shows those, in place of making its own.
fn current() -> Design? {
  seen = @design
  @slot.read_again()
  if @design == seen { seen } else { none }
}

fn save(changed: Design) {
  @edited = changed
  if @slot.value is some(draft) and draft.design != changed {
    @slot.set(Draft { ..draft, design: changed })
  }
}
