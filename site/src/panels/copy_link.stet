// The programme's button that copies a link to the match.
import browser
import icons { Icon }
import ../sharing

// A refused link is held as it was asked for, so that it doesn't change while it's being copied.
type Outcome = unasked | copied | refused(link: Text)

pub view CopyLink() {
  var outcome = Outcome.unasked

  action copy_link() {
    restart if running

    @outcome = :unasked
    link = sharing.link()
    @outcome = if await Clipboard.write(link) { :copied } else { :refused(link) }
  }

  <div class="copy-link">
    <div class="button-row">
      <button on.click={copy_link()}><Icon name={icons.link}/>"Copy a link to this match"</button>
    </div>
    <p role="status">
      if @outcome == :copied { "Copied" }
    </p>
    if @outcome is :refused(link) {
      <label>
        "This browser won't copy the link, so here it is to copy by hand."
        <textarea readonly autofocus value={link} on.mount={element.select()}></textarea>
      </label>
    }
  </div>
}
