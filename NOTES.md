# Notes

## Rules that must always hold
1. No restart is approved that would leave another controller without a compatible route to the
   server.
2. No relay is restarted while a controller behind it is still calling in for its update. One that's
   kept back isn't calling in for it.
3. A controller never restarts while it's watering.
4. A controller never restarts before its whole image is verified.
5. The copies of blocks that pass a hop never exceed its allowance, and a wanted block is left for a
   later round only if a hop on its way is full.
6. An interruption loses nothing: a download goes on from the blocks that the controller has, and
   the server remembers who is behind whom.
7. No restart is approved during a pause, and a pause alone never holds one up for over 60 seconds
   after its cause.
8. No controller is approved for an image after three failures with it.
9. A shared block names only controllers that can share and that asked for it, so old firmware is
   never sent one, or made to relay one.
10. A controller that's kept back is never named in a block, or told to restart.
11. With nobody marked, `keep` changes no answer and no report.
12. No relay is told to restart if a controller that's running the release has reported that it
    can't relay for the version of one behind that relay.
13. If the config gives a SHA-256, no other image is ever offered or approved.
14. A report speaks of one release only.

## Other rules
- A controller that runs the release's version or a later one is left alone. Nothing is downgraded.
- A controller is kept back while the config marks it, and its last saved check-in gives a version
  below the release's. It's told to wait, whatever is in its flash, and what it asks for is ignored.
  The mark isn't saved, and neither adds a failure nor takes one away.
- A controller is a sharer while its last saved check-in is of kind 6, also across starts of the
  server. It can share if it and every relay that it counts as behind are sharers. A relay with no
  record isn't one, even if it's retired.
- An allowance is blocks in any one second. A controller's own blocks count against its allowance
  too, and the office's radio has one. A shared block counts once against the office, each
  controller that it names, and each relay that any of them counts as behind.
- A controller has one route at a time, which may change.
- A relay waits for those behind it that still call in for the update, even if the new firmware
  could relay for them. One that's silent, has given up or is kept back holds it up only if the new
  firmware can't.
- A controller's word on what the release relays for counts while its last saved check-in gives
  exactly the release's version, even if it's silent or marked. It ends if that one falls back or is
  retired.
- Controllers behind a hop take turns at one block each. Among newcomers, the farthest goes first.
- On its turn, a sharer is granted the lowest block that it still wants. If it can share, others
  join that copy, lowest id first, up to 255 in all. One joins if it can share, still wants the
  block, last called from the same address and port, and has room on every hop that it adds to the
  copy's way. Joining doesn't use a turn, or change its place in line.
- What's left of a sharer's runs lapses 60 real seconds after their check-in arrived. A second copy
  of that check-in doesn't renew them.
- Nobody restarts until every listed controller, and every relay on a reported route, has called in
  once. Until then it could be behind anyone. A controller that isn't listed is served and protected
  from its first check-in. One that's marked is waited for too, here and in the pause after a start,
  since it may be too old for the release.
- When a relay reports a new route, those behind it count as behind both its old relays and its new
  ones, for restarts and for allowances, for as long as they give the old route. They get no more
  blocks until they call in again. One that then gives its old route gets blocks at the pace of the
  slowest hop on the old way and the new.
- A route is news of its relays too. If it puts one behind relays that aren't on that one's own last
  route, it counts as behind those as well, for restarts and for allowances, until it next calls in.
- A check-in that can't be saved is as if it were lost, except that it pauses restarts, and a move
  in it still stops the blocks that were queued behind that relay.
- The check-in that ends the pause after a start can itself be approved. A copy of an earlier
  check-in, or one that's answered "outdated", doesn't help to end it.
- A pause is timed in real seconds, so setting the date neither ends nor prolongs it.
- A pause belongs to one run of the server, since a failure to save can't be saved. A start replaces
  it with the start's own pause.
- If a pause begins while an approval is being saved, the controller is told "wait", and the approval
  is as if it were lost.
- A restart is approved only if it would end by the next watering even when begun 5 seconds late.
  One that's reported to take 0 seconds counts as taking 1. Watering by the controllers behind a
  relay doesn't hold it up, since they water on their own.
- A controller is silent after 10 minutes without a check-in. The 10 minutes start again when one of
  its relays calls in after a gap of over 3 minutes, since the outage may have been the relay's or
  the server's.
- An approval counts as a failed boot if a later boot reports a version below the approved one, even
  after check-ins on the new firmware. Each counts once at most, also across starts of the server.
- A lost approval and then a power cut counts as a failure.
- An approval can't fail once the controller has passed it up, by calling again on the old firmware
  in the same boot, or once it has come up on a later approved release.
- After three failures with an image, a controller has given up, and is never offered that image
  again, even if the release has had another in between. A different image gets its own three tries.
- A controller is forgotten only if the config retires it, and then at each start of the server. If
  it calls in after that, it's treated as new. So is a replay of its check-in, which may hold up a
  relay, and counts toward ending the pause after the start.
- A new board inherits its id's failures, and the highest boot number locks an id out. Retiring the
  id for one start clears both.
- If a branch is held up by a silent controller whose relay is silent too, the report names the
  relay where the silence begins, even one that's up to date or kept back.
- If a branch is held up by a kept controller that the release can't relay for, the heading names
  that controller and says so, even if it's silent.
- On the line of a downloading sharer that can't share, the report names the lowest id among the
  relays that it counts as behind and that aren't sharers.
- The report is fetched a few controllers at a time, so its lines may be moments apart. The lines
  about a pause and about the config's `oldest_relayed` are as of the last few. If the release's
  version, image or configured `oldest_relayed` changes meanwhile, `status` starts over.
- To the simulator, an offer's release is new unless it's that of the last offer that any controller
  took. It's also new if one below its version has since been told "up to date". An answer that's
  lost, or that a controller ignores, changes nothing.
