// A button that copies a home-made kitchen's link, and says whether it did.
import icons { Icon }
import ../building/limits { Blueprint }
import ../state/address

type Outcome = untried | copied | refused(link: Text)

pub view CopyLink(blueprint: Blueprint, is_primary: Bool = false) {
  var outcome = Outcome.untried

  action copy_link() {
    restart if running

    link = address.whole_link(blueprint)
    if not await Clipboard.write(link) {
      @outcome = :refused(link)
      return
    }

    @outcome = :copied
    await sleep(4s)
    @outcome = :untried
  }

  <button class="copy-link" class.primary={is_primary} on.click={copy_link()}>
    <Icon name={if @outcome == :copied { icons.check } else { icons.link }}/>"Copy link"
  </button>
  <div class="copied" role="status">
    match @outcome {
      :untried => {}
      :copied => "Link copied. Send it to a friend!"
      :refused(link) => <label>
        "This browser wouldn't copy the link, so here it is." <input readonly value={link}/>
      </label>
    }
  </div>
}
