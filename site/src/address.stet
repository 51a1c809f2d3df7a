// The page's address, and the friend's link that it may hold.
import browser
import router
import ./link

// The router doesn't see the "#" of a link that has lost everything after it.
var ends_in_hash = false

task follow_hash {
  loop {
    @ends_in_hash = window.location.href.ends_with("#")
    await Window.wait_for(["hashchange"])
  }
}

pub fn received() -> link.Link {
  if router.url.has('#') or @ends_in_hash { link.parse("#{router.fragment()}") } else { :absent }
}

// A link that stayed in the address would come up again at each reload.
pub fn drop_link() {
  if received() == :absent { return }
  @ends_in_hash = false

  // Without its origin, a path that begins with two slashes would name another site.
  page = "{window.origin}{router.url.cut('#').0}".replace(`\`, "%5C")
  router.replace(safe_href(page) else panic("the page has a web address"))
}

// This leaves out any query, so that everyone who passes a game on gets the same link.
pub fn ending_in(tail: Str) -> Text { "{window.origin}{router.url.cut('#').0.cut('?').0}{tail}" }
