# Notes

## Open questions about the spec
- **Does "shares block deliveries" mean dividing a hop's capacity, or sending one copy for all?**
  It's read as dividing capacity. Each controller gets its own copy of each block.
- **What is an allowance?** It's read as blocks in any one second, set by the operator. A
  controller's own blocks count against its allowance too, and the office's radio has one.
- **Does a controller have one route or several?** It's read as one at a time, which may change.
- **May a relay restart while something behind it still needs the update?** Not while that one is
  calling in, even if the new firmware could relay for it. If it has gone silent or has given up,
  it holds the relay back only if the new firmware can't relay for it.
- **Does a controller that still gives its old route, after a relay has moved, get blocks?** It does
  once it has called in again, at the pace of the slowest hop on the old way and the new. The server
  can't tell which of the two reports is stale, and refusing could stall a download for good.
- **Should a retired controller that calls in again stay remembered?** It's forgotten at each start.
  A stranger who replays one
  of its check-ins holds up its relays. Ignoring retired ids would stop the replay, but would never
  protect them. Take an id out of `retired` before putting it back in service.
- **What counts as a failed boot?** A lost approval and then a power cut counts. A new board inherits
  its id's failures, until the id is retired for one start.
- **What if a controller's boot number reaches 4,294,967,295,** as it might from erased flash? Once
  it's reset, it's told "outdated" with no higher number to take, until it's retired for one start.

## Rules that must always hold
1. No restart is approved that would leave another controller without a compatible route to the
   server.
2. No relay is restarted while a controller behind it is still calling in for its update.
3. A controller never restarts while it's watering.
4. A controller never restarts before its whole image is verified.
5. Blocks granted through a shared hop never exceed that hop's allowance.
6. An interruption loses nothing: a download goes on from the blocks that the controller has, and
   the server remembers who is behind whom.
7. No restart is approved during a pause, and a pause alone never holds one up for over 60 seconds
   after its cause.
8. No controller is approved for an image after three failures with it.

## Other rules
- A controller that runs the release's version or a later one is left alone. Nothing is downgraded.
- Controllers behind a hop take turns at one block each. Among newcomers, the farthest goes first.
- Nobody restarts until every listed controller, and every relay on a reported route, has called in
  once. Until then it could be behind anyone. A controller that isn't listed is served and protected
  from its first check-in.
- When a relay reports a new route, those behind it count as behind both its old relays and its new
  ones, for restarts and for allowances, for as long as they give the old route. They get no more
  blocks until they call in again.
- A route is news of its relays too. If it puts one behind relays that aren't on that one's own last
  route, it counts as behind those as well, for restarts and for allowances, until it next calls in.
- A check-in that can't be saved is as if it were lost, except that it pauses restarts, and a move
  in it still stops the blocks that were queued behind that relay.
- The check-in that ends the pause after a start can itself be approved. A copy of an earlier
  check-in, or one that's answered "outdated", doesn't help to end it.
- A pause is timed in real seconds, so setting the date neither ends nor prolongs it.
- A pause belongs to one run of the server, since a failure to save can't be saved. A start replaces
  it with the start's own pause.
- If a pause begins while an approval is being saved, the controller is told "wait", and the approval
  is as if it were lost.
- A restart is approved only if it would end by the next watering even when begun 5 seconds late.
  One that's reported to take 0 seconds counts as taking 1. Watering by the controllers behind a
  relay doesn't hold it up, since they water on their own.
- A controller is silent after 10 minutes without a check-in. The 10 minutes start again when one of
  its relays calls in after a gap of over 3 minutes, since the outage may have been the relay's or
  the server's.
- An approval counts as a failed boot if a later boot reports a version below the approved one, even
  after check-ins on the new firmware. Each counts once at most, also across starts of the server.
- An approval can't fail once the controller has passed it up, by calling again on the old firmware
  in the same boot, or once it has come up on a later approved release.
- After three failures with an image, a controller has given up, and is never offered that image
  again, even if the release has had another in between. A different image gets its own three tries.
- A controller is forgotten only if the config retires it, and then at each start of the server. If
  it calls in after that, it's treated as new.
- If a branch is held up by a silent controller whose relay is silent too, the report names the
  relay where the silence begins, even one that's up to date.
- The report is fetched a few controllers at a time, so its lines may be moments apart.
