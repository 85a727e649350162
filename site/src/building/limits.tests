import ../kitchens/published { published }
import ../kitchens/puzzle { last_number, plan_for }
import ./design { Spot }
import ./samples { bare_floor, bare_floor_named, bare_floor_with, first_crumb, piece, with_letter }

test "a copy of any of the 64 kitchens keeps the limits, and is that very kitchen" {
  number = each(1..=last_number)
  copied = Design.copy_of(published(number).kitchen, plan_for(number).name)
  expect faults_of(copied) == []

  // A mirror lists the left and right skirting the other way round.
  (built, original) = (kitchen_of(Blueprint(copied)), published(number).kitchen)
  expect Set.of(built.things) == Set.of(original.things)
  expect Kitchen { ..built, things: original.things } == original
}

fn with_start(x: Int, y: Int, quarters: Int = 0) -> List<Fault> {
  faults_of(Design { ..first_crumb(), start: Spot { x, y }, quarters })
}

test "the cracker has to start a pixel from any wall, whichever way it's turned" {
  expect with_start(450, 200) == [:touches(1)]
  expect with_start(450, 284) == [:touches(1)] and with_start(450, 285) == []
  expect with_start(71, 250) == [:outside(:cracker)] and with_start(0, 900) == [:outside(:cracker)]
  expect with_start(72, 250) == [:touches_skirting] and with_start(73, 250) == []
  expect with_start(48, 250, quarters: 1) == [:touches_skirting]
  expect with_start(49, 250, quarters: 3) == []
}

fn with_nest(x: Int, y: Int) -> List<Fault> {
  faults_of(Design { ..first_crumb(), nest: Spot { x, y } })
}

test "the nest can't be under the cracker's center, a thing or the skirting" {
  expect with_nest(182, 250) == [:already_home] and with_nest(183, 250) == []
  expect with_nest(450, 450) == [:covers_nest(2)]
  expect with_nest(546, 450) == [:covers_nest(2)] and with_nest(547, 450) == []
  expect with_nest(534, 321) == [:covers_nest(2)] and with_nest(535, 320) == []
  expect with_nest(549, 192) == [:covers_nest(1)] and with_nest(550, 192) == []
  expect with_nest(845, 544) == [:outside(:nest)] and with_nest(844, 544) == []
}

test "things are few enough, large enough and inside the skirting, but may overlap" {
  smallest = piece(:sugar, 14, 14, 44, 44)
  expect faults_of(bare_floor_with(List.filled(20, smallest))) == []
  expect faults_of(bare_floor_with(List.filled(21, smallest))) == [:too_many]
  small =
    each(piece(:sugar, 14, 14, 43, 99), piece(:board, 14, 14, 99, 43), piece(:pie, 14, 14, 42, 42))

  expect faults_of(bare_floor_with([smallest, small])) == [:too_small(1)]
  for (x, y) in [(13, 14), (14, 13), (857, 556), (856, 557)] {
    expect faults_of(bare_floor_with([piece(:jam, x, y, x + 30, y + 30)])) == [:outside(:piece(0))]
  }
}

fn with_name(name: Str) -> List<Fault> { faults_of(bare_floor_named(name)) }

test with_name {
  ""              => [:unnamed]
  " \u{a0} "      => [:unnamed]
  "x"             => []
  "🐜".repeat(30) => []
  "x".repeat(31)  => [:long_name]
}

test "a letter that ants share is named once" {
  twice = with_letter(first_crumb(), 1, 's')
  expect faults_of(twice) == [:same_letter('s')]
  expect faults_of(with_letter(twice, 5, 's')) == [:same_letter('s')]
}
