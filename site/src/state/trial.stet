// Sending the scouts through the draft.
import worker
import ../building/limits { Blueprint }
import ../kitchens/puzzle { Id, scout }
import ./builder

pub type News = unsent | out | gave_up | got_home(blueprint: Blueprint, word_count: Size)

// The kitchen that the scouts were last sent through, and what has been heard of them.
var errand: (Blueprint, News)? = none

// The maker goes on editing meanwhile, so news only counts while it's of the draft as it now is.
pub live news: News = if @errand is some((blueprint, heard)) and builder.design == some(blueprint) {
  heard
} else {
  :unsent
}

pub action send() {
  restart if running

  blueprint = Blueprint.of(builder.design else return) else return
  @errand = (blueprint, :out)
  id = Id.home_made(blueprint)
  found = await worker.run(() => scout(id)) else scout(id)
  @errand =
    (blueprint, if found is some(puzzle) { :got_home(blueprint, puzzle.par()) } else { :gave_up })
}
