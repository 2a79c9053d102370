// Links to hand on. Each holds its pond and its winds, so it needs no server.
import browser
import widgets/toasts

pub fn link_to(address: Href) -> Text {
  here = window.location
  "{here.origin}{here.pathname}{address}"
}

// A browser may refuse, so the caller shows the link as well.
pub fn copy_link(link: Str) {
  if await Clipboard.write(link) { toasts.show("Link copied", kind: :success) }
}
