// The words of the delivery that's on the screen.
import ../rules/delivery { Delivery }
import ../state/playback
import ./tiles { Tiles }

pub view History(delivery: Delivery) {
  live pull = playback.frame?.pull

  <ol class="played" aria-label="Words" follow={delivery.hauls.size}>
    for i, hauled in delivery.hauls key i {
      pulling = if @pull is some(it) and it.word == i { some(it.index) } else { none }
      <li><Tiles kitchen={delivery.kitchen} hauled={hauled} pulling={pulling}/></li>
    }
  </ol>
}
