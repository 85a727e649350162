// Saved games and links name a kitchen by its number alone, so a number has to go on meaning the
// same kitchen. If a test here fails, the change would spoil games that players have saved.
import codec
import sha256 { sha256 }
import ../rules/ant { Ant, Facing, Grip, Letter }
import ../rules/delivery { Delivery }
import ../rules/geometry { Pose }
import ../rules/kitchen { Kitchen }
import ../words/words
import ./puzzle { Number, last_number, plan_for, scout }

// Each line has a kitchen's number, its ants' letters, the facings of those at the corners, the
// pose in which the scouts left the cracker, and their words.
const lines: Str = embed "published.txt"

// The letters are listed in the order of these grips. The first four ants always face outward.
const grips: List<(Int, Int)> = [
  (58, 0), (-58, 0), (0, -34), (0, 34), (58, -34), (58, 34), (-58, -34), (-58, 34),
]

const outward: List<Facing> = [:ahead, :back, :left, :right]

pub data Published { kitchen: Kitchen, way_home: List<Text>, end: Pose }

// A kitchen as players know it. Other tests use this too, since it's quicker than scouting.
pub fn published(number: Number) -> Published {
  [listed, letters, corners, pose, way_home] =
    lines.lines()[number - 1].split_text(" | ").list() else panic("a line has five parts")
  expect listed == "{number}"
  facings = outward + corners.words().list().filter_map(name => Facing.from_name(name))
  crew = List.filled_by(letters.size, i => Ant {
    letter: Letter(letters[i]),
    grip: Grip { x: grips[i].0, y: grips[i].1 },
    facing: facings[i],
  })

  [x, y, angle] = pose.words().list().filter_map(it => it.to_int()) else panic("it isn't a pose")
  plan = plan_for(number)
  Published {
    kitchen: Kitchen { things: plan.things, start: plan.start, nest: plan.nest, crew },
    way_home: way_home.words().list().map(it => Text(it)),
    end: Pose { x: i32(x), y: i32(y), angle },
  }
}

fn fingerprint(text: Str) -> Text { codec.hex(sha256(text)[..6]) }

test "each number still deals the same crew, and the scouts still play the same words" {
  set_time_limit(300s)
  number = each(1..=last_number)
  found = scout(:numbered(number)) else panic("the scouts gave up")
  expect found.id == :numbered(number) and found.kitchen() == published(number).kitchen
  expect found.par() == published(number).way_home.size
  expect found.route.words() == published(number).way_home
}

test "a game that was saved in any kitchen still ends in just the same place" {
  saved = published(each(1..=last_number))
  resumed = Delivery.of(saved.kitchen, saved.way_home)
  expect resumed.words() == saved.way_home
  expect resumed.pose() == saved.end and resumed.is_home()
}

// Those games don't bump into every wall, but someone's may have.
test "no wall, start or nest has moved" {
  var layouts = ""
  for number in 1..=last_number {
    plan = plan_for(number)
    layouts.add("{plan.start.x} {plan.start.y} {plan.start.angle}\n")
    for wall in plan.things.map(it => it.wall) + [:disc(plan.nest)] {
      layouts.add(match wall {
        :block(it) => "{it.left} {it.top} {it.right} {it.bottom}\n"
        :disc(it) => "{it.x} {it.y} {it.radius}\n"
      })
    }
  }

  expect fingerprint(layouts) == "5029f05ac39d"
}

// A saved game is cut off at a word that has left the list, and the scouts' answers depend on just
// which words it first had. If you've only put more in added.txt, write the new figures for that.
test "no word has left the list, and the scouts have learned none" {
  first = words.all.filter(it => not words.added.has(it))
  expect (first.size, fingerprint(first.join(" "))) == (18_746, "569357bf3c8b")
  added = words.all.filter(it => words.added.has(it))
  expect (added.size, fingerprint(added.join(" "))) == (158, "4b3d7710bee0")
}
