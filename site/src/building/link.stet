// The code that a link has for a home-made kitchen. It's the whole design, a dot and a checksum.
import bytes
import codec
import crc
import ./design { Design }
import ./limits { Blueprint }

pub type Problem = damaged | breaks_limit(Design)

// The first dot is just before the checksum, which is how a code that's been cut short is known.
spec fn is_whole(code: [u8]) -> Bool { code.find('.') is some(at) and at + 9 == code.size }

pub fn code_of(design: Design) -> Text {
  claim is_whole(result)

  body = codec.base64_with(bytes.encode(design), codec.base64_url_safe)
  "{body}.{checksum(body)}"
}

pub fn blueprint_in(code: Str) -> Blueprint {
  found = design_in(code) else fail Problem.damaged
  Blueprint.of(found) else fail Problem.breaks_limit(found)
}

fn design_in(code: Str) -> Design? {
  claim if result is not none { is_whole(code) }

  (body, some(sum)) = code.cut('.') else return none
  if sum != checksum(body) { return none }
  bytes.try_decode<Design>(try codec.from_base64_exact(body, codec.base64_url_safe))
}

fn checksum(body: Str) -> Text {
  claim result.size == 8

  var sum = List<u8>()
  sum.put_be32(crc.crc32(0, body))
  codec.hex(sum)
}

// A friend gets exactly the kitchen that was built.
pub proof fn gives_the_same_kitchen(blueprint: Blueprint) {
  claim if code_of(blueprint) returns code {
    blueprint_in(code) returns opened and opened == blueprint
  }
}

// A link that has lost any of its end opens no kitchen at all.
pub proof fn refuses_a_short_link(blueprint: Blueprint, kept: Size) {
  claim if code_of(blueprint) returns code and kept < code.size {
    blueprint_in(code.first_bytes(kept)) fails :damaged
  }

  if code_of(blueprint) returns code and kept < code.size {
    prove not is_whole(code.first_bytes(kept))
  }
}
