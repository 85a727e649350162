import ./design { Spot }
import ./limits { faults_of }
import ./samples { bare_floor_with, first_crumb, piece }

test "a press picks what's under it, or close by, and the smallest if there are several" {
  stacked = bare_floor_with([piece(:sugar, 600, 100, 630, 130), piece(:plate, 560, 60, 760, 260)])
  expect item_at(stacked, 615.0, 115.0, 8.0) == some(:piece(0))
  expect item_at(stacked, 634.0, 115.0, 8.0) == some(:piece(1))
  expect item_at(stacked, 755.0, 255.0, 8.0) is none
  expect item_at(stacked, 205.0, 300.0, 8.0) == some(:cracker)
  expect item_at(stacked, 460.0, 300.0, 8.0) == some(:nest)
}

test "the cracker stops a pixel short of the skirting" {
  var draft = first_crumb()
  expect slide(edit draft, :cracker, -500, 3) == some(:outside(:cracker))
  expect draft.start == Spot { x: 73, y: 253 } and faults_of(draft) == []
}

test "a round thing grows from the corner opposite its handle" {
  var draft = bare_floor_with([piece(:pie, 600, 100, 700, 200)])
  expect stretch(edit draft, 0, Handle { across: -1, down: 1 }, -30, 11) is none
  expect draft.pieces == [piece(:pie, 580, 100, 700, 220)]
}

data Pull { item: u8, handle: u8?, across: i16, down: i16 }

test "no drag takes anything outside, makes it too small, or moves another" (pulls: List<Pull>) {
  var draft = first_crumb()
  for pull in pulls {
    before = copy draft
    item = draft.items()[Int(pull.item) % 7]
    handles = handles_of(draft, item)
    if item is :piece(index) and pull.handle is some(which) {
      _ = stretch(edit draft, index, handles[Int(which) % handles.size], pull.across, pull.down)
    } else if slide(edit draft, item, pull.across, pull.down) is none {
      expect draft.box_of(item).left == before.box_of(item).left + pull.across
      expect draft.box_of(item).bottom == before.box_of(item).bottom + pull.down
    }

    expect not faults_of(draft).any(it => it is :outside(_) | :too_small(_) | :touches_skirting)
    expect draft.items().all(it => it == item or draft.box_of(it) == before.box_of(it))
  }
}
