// The page's address, and the friend's link that it may hold.
import router
import ./link

pub fn received() -> link.Link {
  if router.url.has('#') { link.parse("#{router.fragment()}") } else { :absent }
}

// A link that stayed in the address would come up again at each reload.
pub fn drop_link() {
  if received() == :absent { return }
  router.replace(Href.on_this_site(router.url.cut('#').0) else panic("the page is on its own site"))
}
