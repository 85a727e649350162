import test_tabs { TestColor, css, wait }
import ../kitchens/published { published }
import ../player { Canvas, hex, open_kitchen, open_saved, play, played, saved_game }
import ../rules/delivery { Delivery }

with test_tabs

// The color at a point that's this many pixels ahead of the cracker's center, and to its right.
fn color_on(canvas: Canvas, pose: Pose, ahead: F64, right: F64) -> TestColor {
  (cos, sin) = ((F64(pose.angle) * tau / 1440.0).cos(), (F64(pose.angle) * tau / 1440.0).sin())
  canvas.at(
    F64(pose.x) / 64.0 + ahead * cos - right * sin,
    F64(pose.y) / 64.0 + ahead * sin + right * cos,
  )
}

fn is_crust(canvas: Canvas, pose: Pose, ahead: F64, right: F64) -> Bool {
  hex(color_on(canvas, pose, ahead, right)) == "cf9440"
}

// These games end at all sorts of angles.
test "a saved game opens with its own crew, and the cracker is painted just where it was left" {
  set_time_limit(120s)
  number = each(1..=16)
  saved = published(number)
  tab = open_saved(saved_game(number, saved.way_home), "/?kitchen={number}")
  expect played(tab) == saved.way_home and tab.is_visible("That's just as few as the scouts.")

  // An ant's leg may cover any one point, so each side is read at several.
  canvas = Canvas(tab, "#action")
  for side in [-1.0, 1.0] {
    for along in [-30.0, 30.0] {
      expect is_crust(canvas, saved.end, along, side * 33.0)
        and not is_crust(canvas, saved.end, along, side * 35.0)
    }

    expect [-19.5, -14.5, 14.5, 19.5].any(along => is_crust(canvas, saved.end, side * 57.0, along))
    expect not [-19.5, -14.5, 14.5, 19.5].any(
      along => is_crust(canvas, saved.end, side * 59.0, along)
    )
  }

  // Each ant is at its grip, in its own color.
  for i, member in saved.kitchen.crew {
    backs = [-10.0, 10.0].map(
      it => color_on(canvas, saved.end, F64(member.grip.x) + it, F64(member.grip.y))
    )
    expect backs.all(it => "#{hex(it)}" == colors[i])
  }

  tab.click("Undo")
  expect tab.texts(css(".key .tile")) == saved.kitchen.crew.map(it => capital(it.letter))
}

// The colors at twelve points of a ring round an ant's back.
fn ring_round(canvas: Canvas, pose: Pose, member: Ant, radius: F64) -> List<Text> {
  List.filled_by(12, i => {
    (cos, sin) = ((F64(i) * tau / 12.0).cos(), (F64(i) * tau / 12.0).sin())
    (ahead, right) = (F64(member.grip.x) + cos * radius, F64(member.grip.y) + sin * radius)
    hex(color_on(canvas, pose, ahead, right))
  })
}

test "a bump right under an ant is marked, and changes no ant's letter" {
  set_time_limit(120s)
  kitchen = published(12).kitchen
  pose = Delivery.of(kitchen, ["toured"]).pose()
  tab = open_kitchen("/?kitchen=12")
  play(tab, ["toured"])
  wait(3s)
  canvas = Canvas(tab, "#action")
  unmarked = kitchen.crew.map(it => ring_round(canvas, pose, it, 5.0))
  tab.type("Your word", "ode")
  expect kitchen.crew.map(it => ring_round(canvas, pose, it, 5.0)) == unmarked
  r_ant = kitchen.wearer('r') else panic("kitchen 12 has an R")
  expect ring_round(canvas, pose, r_ant, 14.5).count(it => it == "ffe14d") >= 6
}
