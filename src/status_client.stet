// Fetches the report from a running server.
import error
import net
import tasks
import ./link { Key }
import ./messages { Release }
import ./status_page { Page, lines_per_page }
import ./status_text

const max_attempts = 5
const reply_timeout = 1s

// It starts over if the server is started with another release meanwhile.
pub fn fetch_report(socket: net.Socket, key: Key) -> Text {
  // A report speaks of one release only.
  claim before status_text.render(shown) {
    shown.last() is some(last) and every page in shown { is_page_of(page, last.release) }
  }

  var pages = List<Page>()
  loop {
    invariant every page in pages { is_page_of(page, pages[0].release) }

    page = fetch_page(socket, key, u16(pages.last()?.lines.last()?.id else 0))
    if pages.first() is some(first) and page.release != first.release {
      pages.clear()
      continue
    }

    is_last = page.lines.size < lines_per_page
    pages.push(page)
    if is_last { return status_text.render(pages) }
  }
}

fn fetch_page(socket: net.Socket, key: Key, after: u16) -> Page {
  for _ in 0..max_attempts {
    _ = Udp.write(socket, key.seal(:status_request(after)))
    reply = tasks.limit_waits(reply_timeout, () => receive_page(socket, key, after))
    if reply is some(page) { return page }
  }

  fail error.other("the server didn't answer, so check its address and GROVE_KEY")
}

// Skips late copies of earlier pages.
fn receive_page(socket: net.Socket, key: Key, after: u16) -> Page? {
  loop {
    received = try key.receive(socket)
    if received.message is :status_page(page) and page.after == after { return page }
  }
}

// It came from the server, with this release.
spec fn is_page_of(page: Page, release: Release) -> Bool {
  page.release == release and any fetch_page returned fetched { fetched == page }
}
