// The kitchen that's being built. There's one draft, which is kept in the browser for all its tabs.
import extra/undo
import json { Json }
import router
import storage
import ../building/design { Design }
import ../building/limits { Fault }
import ../kitchens/puzzle { Puzzle }
import ./address
import ./saved

// `base` is the design as it was copied, or last played.
data Draft { design: Design, base: Design }
Draft is Json

// An edit that goes on for a while, and is one step for Undo.
pub type Stroke = naming

data Begun { stroke: Stroke, before: Design }

live slot = storage.slot<Draft?>("draft", none, on.outside_change: forget_steps())
pub live design: Design? = @slot.value?.design
pub live faults: List<Fault> = @design.map(it => limits.faults_of(it)) else []

var history = undo.History<Design>.new()
var begun: Begun? = none
live is_midway = @begun is some(it) and some(it.before) != @design
pub live can_undo = @history.can_undo() or @is_midway

pub fn has_unplayed_edits() -> Bool {
  @slot.read_again()
  draft = @slot.value else return false

  // Its link may have been played in another tab.
  draft.design != draft.base and not saved.home_made_kitchens.any(it => it == draft.design)
}

pub fn open_copy(puzzle: Puzzle) {
  copied = Design.copy_of(puzzle.kitchen(), puzzle.name)
  @slot.set(Draft { design: copied, base: copied })
  forget_steps()
  open()
}

pub fn open() { router.push(address.of_builder) }

pub fn note_played(played: Design) {
  @slot.change(it => if edit it is some(draft) and draft.design == played { draft.base = played })
}

fn forget_steps() {
  @history.clear()
  @begun = none
}

pub fn rename(name: Str) { go_on(:naming, it => it.name = name) }

// Each part of a stroke is made afresh, to the design as it was when the stroke began.
fn go_on(stroke: Stroke, make: fn(edit Design)) {
  seen = current() else return
  if @begun?.stroke != some(stroke) {
    end_any()
    @begun = Begun { stroke, before: seen }
  }

  var changed = copy @begun?.before else seen
  make(edit changed)
  save(changed)
}

pub fn end(stroke: Stroke) {
  if @begun?.stroke == some(stroke) { end_any() }
}

fn end_any() {
  if @is_midway and @begun is some(it) { @history.record(it.before) }
  @begun = none
}

pub fn undo_edit() {
  var earlier = current() else return
  end_any()
  if @history.undo(edit earlier) { save(earlier) }
}

// A tab that slept through another's edits shows those, in place of making its own.
fn current() -> Design? {
  seen = @design
  @slot.read_again()
  if @design == seen { seen } else { none }
}

fn save(changed: Design) {
  if @slot.value is some(draft) and draft.design != changed { @slot.set(Draft { ..draft, design: changed }) }
}
