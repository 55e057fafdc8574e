import ./helpers { at_routes, now, release }

test "lines come a few at a time" {
  controllers = at_routes(List.filled_by(9, i => (i + 1, [])))
  found = Grove { release, now, controllers, unheard: [1000] }
  expect page_after(found, none, 0).lines.map(line => line.id) == [1, 2, 3, 4, 5, 6, 7, 8]
  expect page_after(found, none, 8).lines.map(line => line.id) == [9, 1000]
  expect page_after(found, none, each(1000, 65535)).lines.is_empty()
}
