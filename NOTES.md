# Notes

## Rules that must always hold
1. No restart is approved that would leave another controller without a compatible route to the
   server, whether the config says so or a controller that's running the release has reported it.
2. No relay is restarted while a controller behind it is still calling in for its update.
3. A controller never restarts while it's watering.
4. A controller never restarts before its whole image is verified. If the config gives a SHA-256, no
   other image is ever offered or approved.
5. The copies of blocks that pass a hop never exceed its allowance, and a wanted block is left for a
   later round only if a hop on its way is full.
6. An interruption loses nothing: a download goes on from the blocks that the controller has, and
   the server remembers who is behind whom.
7. No restart is approved during a pause, and a pause alone never holds one up for over 60 seconds
   after its cause.
8. No controller is approved for an image after three failures with it.
9. A shared block names only controllers that can share and that asked for it, so old firmware is
   never sent one, or made to relay one.
10. A controller that's kept back is never named in a block or told to restart, and doesn't count as
    calling in for its update.
11. A report speaks of one release only.

## Other rules
### Routes
- A controller has one route at a time, which may change.
- A controller that isn't listed is served and protected from its first check-in.
- When a relay reports a new route, those behind it count as behind both its old relays and its new
  ones for as long as they give the old route. They get no more blocks until they call in again,
  even if the relay's check-in can't be saved. One that then gives its old route gets blocks at the
  pace of the slowest hop on the old way and the new.

### Restarts
- A controller that runs the release's version or a later one is left alone.
- A restart that's reported to take 0 seconds counts as taking 1. Watering by the controllers behind
  a relay doesn't hold it up, since they water on their own.
- A controller is silent after 10 minutes without a check-in. The 10 minutes start again when one of
  its relays calls in after a gap of over 3 minutes, since the outage may have been the relay's or
  the server's.
- A controller's word on what the release relays for counts while its last saved check-in gives
  exactly the release's version, even if it's silent or marked. The download offer keeps the
  config's number.

### Pauses
- A check-in that can't be saved is as if it were lost, apart from the pause and any move in it.
- The check-in that ends the pause after a start can itself be approved. A copy of an earlier
  check-in, or one that's answered "outdated", doesn't help to end it. That pause waits for marked
  controllers too, since they may be too old for the release.
- A pause is timed in real seconds, so setting the date neither ends nor prolongs it.
- An approval that a pause holds back while it's being saved is as if it were lost.

### Failed boots
- An approval counts as a failed boot if a later boot reports a version below the approved one, even
  after check-ins on the new firmware. Each counts once at most, also across starts of the server.
- An approval can't fail once the controller has passed it up, by calling again on the old firmware
  in the same boot, or once it has come up on a later approved release.
- A controller that has given up on an image is never offered it again, even if the release has had
  another in between. A different image gets its own three tries.
- A mark neither adds a failure nor takes one away.

### Blocks
- Controllers behind a hop take turns at one block each. Among newcomers, the farthest goes first.
- A controller is a sharer while its last saved check-in is of kind 6, also across starts of the
  server. A relay with no record isn't one, even if it's retired.
- On its turn, a sharer is granted the lowest block that it still wants. If it can share, others
  join that copy, lowest id first, up to 255 in all. One joins if it can share, still wants the
  block, last called from the same address and port, and has room on every hop that it adds to the
  copy's way. Joining doesn't use a turn, or change its place in line.
- What's left of a sharer's runs lapses 60 real seconds after their check-in arrived. A second copy
  of that check-in doesn't renew them.

### The report
- Its heading is followed by any line about a pause, which gives the one that ends later, and then
  by any about `oldest_relayed`, which gives the lowest id that reports the highest number.
- A branch in which only kept controllers are left is "updated, except for those kept back".
- "Unshared because of" gives the lowest id among the relays that a downloading sharer is behind and
  that aren't sharers, even one that's retired or has never called in.
- If a branch is held up by a silent controller whose relay is silent too, the report names the
  relay where the silence begins, even one that's up to date or kept back.
- If a branch is held up by a kept controller that the release can't relay for, the heading names
  that controller and says so, even if it's silent.
- The report is fetched a few controllers at a time, so its lines may be moments apart. The lines
  about a pause and about the config's `oldest_relayed` are as of the last few. If the release's
  version, image or configured `oldest_relayed` changes meanwhile, `status` starts over.

### The simulator
- `shares` covers both a controller's old firmware and its new. `--loss` is drawn separately for
  each controller that a shared block names.
- It ends once each controller has an "up to date" answer that still counts. One stops counting when
  that controller takes any other answer, or when any of them is offered a new release.
- An offer's release is new unless it's that of the last offer that any controller took. It's also
  new if one below its version has since been told "up to date". An answer that's lost, or that a
  controller ignores, changes nothing.
