// Sending the scouts through the draft.
import worker
import ../building/limits { Blueprint }
import ../kitchens/puzzle { Id, scout }
import ./builder

pub type News = unsent | out | gave_up | got_home(plan: Blueprint, word_count: Size)

// The kitchen that the scouts were last sent through, and what has been heard of them.
var errand: (Blueprint, News)? = none

// The maker goes on editing meanwhile, so news only counts while it's of the draft as it now is.
pub live news: News = if @errand is some((plan, heard)) and builder.design == some(plan) {
  heard
} else {
  :unsent
}

pub action send() {
  restart if running

  plan = Blueprint.of(builder.design else return) else return
  @errand = (plan, :out)
  id = Id.home_made(plan)
  found = await worker.run(() => scout(id)) else scout(id)
  @errand = (plan, if found is some(puzzle) { :got_home(plan, puzzle.par()) } else { :gave_up })
}
