// A player's attempt at a puzzle. It's all that the page can play, and only this file can change
// one.
import ../building/limits { Name }
import ../rules/delivery { Delivery }
import ./progress { Stars, stars_for }
import ./puzzle { Puzzle }

pub type Attempt {
  pub readonly puzzle: Puzzle,
  pub readonly delivery: Delivery,
  pub readonly had_hint: Bool,
}
  // The kitchen that's played is the very one that the scouts got through, with the same crew.
  claim @delivery.kitchen == @puzzle.route.kitchen

pub fn Attempt.resume(take puzzle: Puzzle, played: [Text], had_hint: Bool) -> Attempt {
  claim result.delivery == Delivery.of(result.puzzle.route.kitchen, played)
    and result.had_hint == had_hint
  claim result.puzzle == old puzzle

  Attempt { delivery: Delivery.of(puzzle.kitchen(), played), puzzle, had_hint }
}

pub fn Attempt.play(edit self, word: Str) {
  claim fails == (old @delivery.refusal_of(word) is not none)
  claim if fails {
    identical(self, old self)
  } else {
    @delivery.words() == old @delivery.words() + [word]
  }

  claim @had_hint == old @had_hint and @puzzle == old @puzzle

  @delivery.play(word)
}

// Taking back the hinted word doesn't take back the hint.
pub fn Attempt.undo(edit self) {
  claim @delivery.hauls == old @delivery.hauls[..max(@delivery.hauls.size - 1, 0)]
  claim @had_hint == old @had_hint and @puzzle == old @puzzle

  @delivery.undo()
}

pub fn Attempt.start_over(edit self) {
  claim @delivery.hauls.is_empty() and not @had_hint and @puzzle == old @puzzle

  @delivery = Delivery(@puzzle.kitchen())
  @had_hint = false
}

pub fn Attempt.note_hint(edit self) {
  claim @had_hint and @delivery == old @delivery and @puzzle == old @puzzle

  @had_hint = true
}

pub fn Attempt.rename(edit self, name: Name) {
  claim @delivery == old @delivery and @had_hint == old @had_hint and @stars() == old @stars()

  @puzzle.rename(name)
}

// What the attempt earns, once the cracker is home.
pub fn Attempt.stars(self) -> Stars {
  claim result >= 1 and (result >= 2) == not @had_hint
  claim (result == 3) == (not @had_hint and @delivery.hauls.size <= @puzzle.route.hauls.size)

  stars_for(@delivery.hauls.size, @puzzle.par(), @had_hint)
}
