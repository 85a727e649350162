// The picture of the draft, on which its items are chosen, moved and resized.
import browser
import ../building/design { Design, Item }
import ../building/moves { Handle }
import ../building/wording
import ../kitchens/plans
import ../picture/action
import ../picture/brush { canvas_height, canvas_width, keep_painted }
import ../picture/scenery
import ../state/builder

// These are in the screen's pixels. A press may miss an item by this much, and has to move this far
// before it's a drag, so that choosing something doesn't nudge it.
table Pointer | slack: F64 | tremor: F64 {
  mouse       | 8.0        | 3.0
  finger      | 18.0       | 6.0
}

data Press { id: Int, x: F64, y: F64, handle: Handle?, has_moved: Bool = false }

pub view Worktop(design: Design) {
  var back: CanvasRenderingContext2D? = none
  var front: CanvasRenderingContext2D? = none

  task paint_scenery {
    restart on @back, design.pieces, design.nest

    if @back is some(pen) { scenery.paint(pen, design.things(), design.hole()) }
  }

  task paint_cracker {
    restart on @front, design.pose(), design.crew

    if @front is some(pen) { action.paint_at_rest(pen, design.pose(), design.crew) }
  }

  var press: Press? = none

  // A handle hears a press just before the picture does.
  var pressed_handle: Handle? = none

  fn begin(event: PointerEvent) {
    handle = @pressed_handle.take()
    if event.button != 0 or (@press is some(it) and it.id != event.id) { return }
    scale = F64(plans.width) / event.width
    under = moves.item_at(design, event.x * scale, event.y * scale, pointer_of(event).slack * scale)
    builder.grab(if handle is none { under else return } else { builder.chosen })
    @press = Press { id: event.id, x: event.x, y: event.y, handle }
  }

  fn follow(event: PointerEvent) {
    held = @press else return
    (across, down) = (event.x - held.x, event.y - held.y)
    if event.id != held.id { return }
    if not held.has_moved and across.hypot(down) < pointer_of(event).tremor { return }
    @press = Press { ..held, has_moved: true }
    builder.drag(held.handle, in_kitchen(across, event), in_kitchen(down, event))
  }

  fn lift(event: PointerEvent, is_canceled: Bool) {
    if @press?.id != some(event.id) { return }
    @press = none
    if is_canceled { builder.cancel_drag() } else { builder.end(:dragging) }
  }

  <div
    class="worktop"
    role="application"
    aria-label="Your kitchen, with the {wording.name_of(builder.chosen, design)} chosen"
    aria-describedby="bench-keys"
    tabindex="0"
    autofocus
    on.keydown.space.prevent={builder.choose_next()}
    on.pointerdown={begin(event)}
    on.pointermove={follow(event)}
    on.pointerup={lift(event, false)}
    on.pointercancel={lift(event, true)}
  >
    <canvas
      id="draft-scenery"
      width={canvas_width}
      height={canvas_height}
      on.mount={keep_painted(element, it => {
        @back = it
        paint_scenery.restart()
      })}
    ></canvas>
    <canvas
      id="draft-cracker"
      width={canvas_width}
      height={canvas_height}
      on.mount={keep_painted(element, it => {
        @front = it
        paint_cracker.restart()
      })}
    ></canvas>
    for item in design.items() if builder.faults.any(it => it.items().has(item)) key item {
      <Outline class="mark" design={design} item={item}/>
    }
    <Outline class="frame" design={design} item={builder.chosen}>
      for i, handle in moves.handles_of(design, builder.chosen) key i {
        <span
          class="handle"
          data-side="{handle.across} {handle.down}"
          style.left="{50 + 50 * handle.across}%"
          style.top="{50 + 50 * handle.down}%"
          on.pointerdown={@pressed_handle = handle}
        ></span>
      }
    </Outline>
  </div>
}

// A box that lies over an item.
view Outline(design: Design, item: Item, children: view(), ...div) {
  live box = design.box_of(item)

  // The cracker's goes round its ants, so that it crosses no letter.
  live margin = if item == :cracker { 36 } else { 0 }

  <div
    ...
    class.round={item != :cracker and not design.is_block(item)}
    style.left="{percent(@box.left + @box.right, 2 * plans.width)}%"
    style.top="{percent(@box.top + @box.bottom, 2 * plans.height)}%"
    style.width="{percent(@box.right - @box.left + @margin, plans.width)}%"
    style.height="{percent(@box.bottom - @box.top + @margin, plans.height)}%"
  >
    children()
  </div>
}

fn percent(part: Int, whole: Int) -> F64 { 100.0 * F64(part) / F64(whole) }

fn pointer_of(event: PointerEvent) -> Pointer {
  if event.touch { :finger } else { :mouse }
}

// A distance on the screen, in the kitchen's pixels.
fn in_kitchen(distance: F64, event: PointerEvent) -> Int {
  (distance * F64(plans.width) / event.width).round().to_int_clamped(-plans.width, plans.width)
}
