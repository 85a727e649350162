import ../kitchens/published { published }
import ../kitchens/puzzle { last_number, plan_for }
import ./design { Spot }
import ./samples { bare_floor, bare_floor_code, fullest }

// If this fails, links that people have sent no longer open the same kitchen.
test "a link stays as it is" {
  expect code_of(bare_floor()) == bare_floor_code and blueprint_in(bare_floor_code) == bare_floor()
}

test "a copy of any of the 64 kitchens reads back" {
  number = each(1..=last_number)
  copied = Design.copy_of(published(number).kitchen, plan_for(number).name)
  expect blueprint_in(code_of(copied)) == copied
}

test "the longest link is under 1,000 characters, and none of them needs escaping" {
  code = code_of(fullest())
  expect blueprint_in(code) == fullest() and code.size < 900
  expect code.bytes.all(it => it is 'a'..='z' | 'A'..='Z' | '0'..='9' | '-' | '_' | '.')
}

test "a code is damaged if it's cut anywhere, or if any character is lost, added or changed" {
  code = bare_floor_code
  for at in 0..code.size {
    (before, after) = (code[..at], code[at + 1..])
    other = if code[at] == 'A' { "B" } else { "A" }
    for spoiled in [
      "{before}",
      before + after,
      before + other + after,
      before + other + code[at..],
    ] {
      expect blueprint_in(spoiled) fails :damaged
    }
  }
}

test "a whole code is refused if its kitchen breaks a limit" {
  at_home = Design { ..bare_floor(), nest: Spot { x: 150, y: 300 } }
  expect blueprint_in(code_of(at_home)) fails :breaks_limit(_)
}

// Anyone can work out a checksum.
test "a forged code is refused, or gives a kitchen that keeps the limits" (at: u16, byte: u8) {
  var forged = bytes.encode(fullest())
  forged[Int(at) * 7 % forged.size] = byte
  body = codec.base64_url(forged)
  opened = blueprint_in("{body}.{checksum(body)}") catch _ { return }
  expect limits.kitchen_of(opened).crew.map(it => it.grip) == fullest().crew.map(it => it.grip)
}
