// The ways to take a robot away with you.
import browser
import icons { Icon }
import router
import widgets/toasts

action copy_link() {
  skip if running

  if await Clipboard.write("{window.origin}{router.url}") {
    toasts.show("The link to your robot has been copied.", kind: :success)
  } else {
    toasts.show("This browser wouldn't copy it. The link is in the address bar.", kind: :warning)
  }
}

pub view Keepsakes() {
  <div class="keepsakes">
    <button class="ghost" on.click={copy_link()}>
      <Icon name={icons.link}/><span>"Copy link"</span>
    </button>
  </div>
}
