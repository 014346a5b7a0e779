// A button that copies a made puzzle's link, and says how that went.
import icons { Icon }
import ../address

// If the browser won't copy, the link is shown to be copied by hand, unless it's on show already.
// `on.press` runs at each press, whether or not the browser goes on to copy.
pub view CopyLink(code: Str, is_shown: Bool = false, on.press, ...button) {
  var was_copied: Bool? = none

  action copy_link() {
    restart if running

    @was_copied = await Clipboard.write(address.link_to(code))
    if @was_copied == true {
      await sleep(3s)
      @was_copied = none
    }
  }

  if is_shown or @was_copied == false {
    <input aria-label="Link" readonly value={address.link_to(code)}/>
  }
  <button
    ...
    on.click={
      copy_link()
      on.press()
    }
  >
    <Icon name={if @was_copied == true { icons.check } else { icons.link }}/>
    <span aria-live="polite">
      if @was_copied == true { "Copied" } else { "Copy link" }
    </span>
  </button>
  if @was_copied == false {
    <small role="alert">"This browser wouldn't copy it, so copy it by hand."</small>
  }
}
