// Fetches the report from a running server.
import error
import net
import tasks
import ./link { Key }
import ./messages { Release }
import ./status { Line, Page, lines_per_page }

const max_attempts = 5
const reply_timeout = 1s

// It starts over if the server is started with another release meanwhile.
pub fn fetch_report(socket: net.Socket, key: Key) -> Text {
  // A report speaks of one release only.
  claim before status.render(release, _, _, shown) {
    every line in shown { is_line_of(line, release) }
  }

  var lines = List<Line>(), of_release: Release? = none
  loop {
    invariant every line in lines { of_release is some(release) and is_line_of(line, release) }

    page = fetch_page(socket, key, u16(lines.last()?.id else 0))
    if not lines.is_empty() and page.release != of_release {
      lines.clear()
      continue
    }

    of_release = page.release
    lines.extend(page.lines)
    if page.lines.size < lines_per_page {
      return status.render(page.release, page.paused, page.correction, lines)
    }
  }
}

fn fetch_page(socket: net.Socket, key: Key, after: u16) -> Page {
  for _ in 0..max_attempts {
    _ = Udp.write(socket, key.seal(:status_request(after)))
    reply = tasks.limit_waits(reply_timeout, () => receive_page(socket, key, after))
    if reply is some(page) { return page }
  }

  fail error.other("the server didn't answer, so check its address and GROVE_KEY")
}

// Skips late copies of earlier pages.
fn receive_page(socket: net.Socket, key: Key, after: u16) -> Page? {
  loop {
    received = try key.receive(socket)
    if received.message is :status_page(page) and page.after == after { return page }
  }
}

// It came in a page that had this release.
spec fn is_line_of(line: Line, release: Release) -> Bool {
  any fetch_page returned page { page.release == release and page.lines.has(line) }
}
