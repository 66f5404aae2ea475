// The two buttons that copy a link.
import widgets/toasts
import ./address
import ./dialogs
import ./hand

// This link isn't in the address bar, so if it can't be copied, it's shown.
pub action share_arrangement() {
  restart if running

  hand.cancel()
  link = address.link_to_arrangement()
  if not await copy_link(link, "Link to this arrangement copied") { dialogs.show(:uncopied(link)) }
}

pub action share_puzzle() {
  skip if running

  if not await copy_link(address.link_to_puzzle(), "Link copied") {
    toasts.show("This browser wouldn't copy it. The link is in the address bar.", kind: :error)
  }
}

// Returns false, and says nothing, if the browser refuses.
fn copy_link(link: Text, confirmation: Text) -> Bool {
  if await Copier.write(link) is :refused { return false }
  toasts.show(confirmation, kind: :success, duration: 2s)
  true
}

// The clipboard, behind a port so that a test can have the browser refuse.
pub port Copier {
  write(text: Str) within forever -> copied | refused
}

pub data BrowserCopier {}

pub BrowserCopier is Copier {
  fn write(self, text: Str) -> Copier.write {
    if await Clipboard.write(text) { :copied } else { :refused }
  }
}
