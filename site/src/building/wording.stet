// What the page calls a design's items, and what it says of a broken limit.
import ../rules/kitchen { Look }
import ./design { Design, Item }
import ./limits { Fault, least_across, longest_name, most_pieces }

pub const too_many = "A kitchen can have at most {most_pieces} things."

pub table kind(look: Look) -> Str {
  :skirting  => "skirting"
  :board     => "board"
  :sponge    => "sponge"
  :chocolate => "chocolate"
  :butter    => "butter"
  :cereal    => "cereal"
  :eggs      => "egg box"
  :sugar     => "sugar cube"
  :mug       => "mug"
  :jam       => "jam"
  :plate     => "plate"
  :orange    => "orange"
  :pie       => "pie"
}

// Things of the same kind are numbered from the second on.
pub fn name_of(item: Item, design: Design) -> Text {
  :piece(index) = item else return if item == :nest { "nest" } else { "cracker" }
  look = design.pieces[index].look
  earlier = design.pieces[..index].count(it => it.look == look)
  if earlier == 0 { kind(look) } else { "{kind(look)} {earlier + 1}" }
}

pub fn reason(fault: Fault, design: Design) -> Text {
  match fault {
    :unnamed => "The kitchen needs a name."
    :long_name => "The name can have at most {longest_name} characters."
    :too_many => too_many
    :too_small(index) => too_small(:piece(index), design)
    :outside(item) => outside(item, design)
    :touches_skirting => "The cracker can't start touching the skirting."
    :touches(index) => "The cracker can't start touching the {name_of(:piece(index), design)}."
    :already_home => "The cracker can't start already home."
    :covers_nest(index) => "The {name_of(:piece(index), design)} can't overlap the nest's hole."
    :same_letter(letter) => "Only one ant can wear {"{Char(letter)}".upper_ascii()}."
  }
}

pub fn too_small(item: Item, design: Design) -> Text {
  "The {name_of(item, design)} has to be at least {least_across} pixels across both ways."
}

pub fn outside(item: Item, design: Design) -> Text {
  "The {name_of(item, design)} has to stay inside the skirting."
}

pub fn capitalized(name: Str) -> Text { name[..1].upper_ascii() + name[1..] }
