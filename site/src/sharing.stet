// Links to hand on. Each holds its pond and its winds, so it needs no server.
import browser
import widgets/toasts

// Makes a link of one of the page's addresses, copies it, and keeps it for a LinkField to show.
pub helper shared_link() {
  pub var link: Text? = none

  pub action share(address: Href) {
    skip if running

    here = window.location
    whole = "{here.origin}{here.pathname}{address}"
    @link = whole
    if await Clipboard.write(whole) { toasts.show("Link copied", kind: :success) }
  }
}

// A browser may refuse to copy a link, so it's shown as well.
pub view LinkField(label: Str, shared: shared_link) {
  if shared.link is some(link) {
    <label>{label} <input readonly value={link}/></label>
  }
}
