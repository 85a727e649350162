// A word as a row of tiles, each in the color of the ant that wears its letter.
import ../picture/load { capital, color_of }
import ../rules/haul { Haul }
import ../rules/kitchen { Kitchen }

// `pulling` is which of the word's tugs is under way.
pub view Tiles(kitchen: Kitchen, hauled: Haul, pulling: Size? = none) {
  <span class="tiles" role="img" aria-label={hauled.letters}>
    for at, letter in hauled.letters.bytes key at {
      if letter is not 'a'..='z' { continue }
      if kitchen.wearer(letter) is some(wearer) {
        index = hauled.letters.bytes[..at].count(it => kitchen.wearer(it) is not none)
        <span
          class="tile worn"
          class.stopped={hauled.tugs.get(index)?.was_stopped() else false}
          class.pulling={pulling == some(index)}
          style.background-color={color_of(kitchen.crew, wearer)}
        >
          {capital(letter)}
        </span>
      } else {
        <span class="tile">{capital(letter)}</span>
      }
    }
  </span>
}
