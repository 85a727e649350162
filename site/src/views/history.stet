// The words of the delivery that's on the screen.
import ../state/arrival
import ../state/playback
import ./tiles { Tiles }

pub view History() {
  live pull = playback.frame?.pull

  reel = playback.reel else return

  <section class="words">
    <h3>{heading(reel.hauls.size, arrival.replayed)}</h3>
    <ol class="played" follow={reel.hauls.size}>
      for i, hauled in reel.hauls key i {
        pulling = if @pull is some(it) and it.word == i { some(it.index) } else { none }
        <li><Tiles kitchen={reel.kitchen} hauled={hauled} pulling={pulling}/></li>
      }
    </ol>
  </section>
}

fn heading(count: Size, whose: arrival.Replayed) -> Text {
  if whose == :scouts { return "The scouts' {count.with_noun("word", "words")}" }
  if count == 0 { "No words yet" } else { count.with_noun("word", "words") }
}
