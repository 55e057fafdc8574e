# Updating Down the Valley

A UDP firmware server for irrigation controllers that reach the office through one another.

Controllers call in with their routes, versions and watering times. The server shares each hop's
allowance among the downloads that pass it, and approves restarts from the far end of each branch,
so that no update cuts off a controller that's still waiting. Where the firmware allows, one copy of
a block serves all who want it. Downloads resume after an outage at either end. One program has
three commands: `serve`, `status`, and `simulate`, which plays a valley of controllers. PROTOCOL.md
has the datagrams, and NOTES.md the rules.

## Try it
This updates six simulated controllers in about 40 seconds.

    stet build
    export GROVE_KEY=$(head -c 24 /dev/urandom | base64)
    head -c 30000 /dev/urandom > tmp/firmware.bin
    tmp/main serve --listen 127.0.0.1:7700 --config demo/grove.json --data tmp/data &
    tmp/main simulate --server 127.0.0.1:7700 --controllers demo/valley.json --loss 10 &
    sleep 12
    tmp/main status --server 127.0.0.1:7700

The report lists each branch in its order of restarts, and looks like this:

    Version 2: 0 of 6 controllers updated

    Branch 1: held up by 3, which has 43 of 59 blocks
         3 on version 1 has 43 of 59 blocks
         2 on version 1 has 47 of 59 blocks, and restarts after 3
         4 on version 1 has 20 of 59 blocks
         1 on version 1 has 48 of 59 blocks, and restarts after 3

    Branch 5: held up by 6, which has 35 of 59 blocks
         6 on version 1 has 35 of 59 blocks, unshared because of 5
         5 on version 1 has 17 of 59 blocks, and restarts after 6

Each branch has 10 blocks a second. The four controllers of branch 1 share their copies, so they
download as fast as the two of branch 5, where 5 has old firmware.

The simulator ends once each controller has an "up to date" answer that still counts. One stops
counting when that controller takes any other answer, or when any of them is offered a new release.
Stop the server with `kill %1`.

## Settings
GROVE_KEY has at least 16 bytes, and seals every datagram. It's trusted: whoever has it can speak
for any controller, or for the server.

The server reads its config (see demo/grove.json) and the image at startup, so restart it to change
them.

| Key | Meaning |
|-|-|
| `release.image` | The firmware's file, of up to 16 MiB. A relative path starts from the working folder |
| `release.version`, `release.oldest_relayed` | Its version, and the oldest version that it can relay for |
| `release.sha256` | Optional. The image's SHA-256, as 64 hex digits in either case. If the file has another, or the value is anything else, even null, the server says so and doesn't start. Its data is left untouched |
| `allowance`, `office_allowance` | Blocks of 512 bytes a second, 1 to 100,000, through each controller and through the office's radio |
| `controllers` | Each one's `id`, from 1 to 1,000, its own `allowance` if that differs, and `keep` (false) to keep it on its old firmware. List them all, since the server can't protect one that it has never heard of |
| `retired` | Optional. The ids of controllers that were taken out, and mustn't hold up a branch any more |

**Without `release.sha256`, a half-copied file is served as the whole image,** and restarts into it
are approved. The server can't tell by itself. Take the digest from the original, and not the copy.

In the simulator's file (see demo/valley.json), a controller has an `id`, and may have a `route` from
the office outward, `version` (1), `oldest_relayed` (0), `restart_seconds` (3), `shares` (false),
`waterings` and `power_cuts`. Their times are in seconds from the start of the simulation. `shares`
covers both its old firmware and its new. `--loss` is drawn separately for each controller that a
shared block names.

## If `oldest_relayed` is wrong
Restarts and the report go by the highest of the config's number and those in the last saved
check-ins of controllers that run exactly the release's version. The download offer keeps the
config's. While a controller's number is higher, the report says so after its first line, and after
any line about a pause. It gives the highest number, and the lowest id that reports it:

    Controller 2 runs the release and relays only from version 2, but the config says 1

**Nothing catches the slip while no controller runs the release,** so a relay that's approved before
then can still cut others off. Correct the config when you see that line, since a controller's word
stops counting if it falls back or is retired. `status` must be from the same build as the server.

## Sharing
Newer firmware calls in as a *sharer*, and can pass one copy of a block on to several controllers.
A sharer *can share* if every relay that it's behind is a sharer too. Those that can share, want the
same block and call from the same address get one copy, for up to 255 of them, which counts once
against each hop. Everyone else gets copies of their own. There's nothing to set in the config.

- "Unshared because of N" in the report gives the lowest id among a sharer's relays that aren't
  sharers. That may be one that has never called in, or was retired.
- A sharer can ask for the whole image at once. What's left of that lapses after 60 seconds without
  a new check-in.
- The server goes by the last check-in that it saved. If a relay falls back to old firmware, shared
  blocks are sent its way until a check-in that says so is saved. Those behind it then ask again.
- Data from before sharing opens, with no sharers in it. An earlier build can't read it afterward,
  so take a backup first. `status` must be as new as the server.

## Keeping a controller back
To have one controller sit out a release, mark its entry in `controllers` and start the server again:

    { "id": 3, "keep": true }

It's *kept back* while it runs a version below the release's, and otherwise it's up to date. It's
told to wait, whatever is in its flash, and gets no blocks. Its relays restart without it. It still
relays, so its allowance, and whether it's a sharer, count for those behind it. Once you take the
mark off and start the server again, it goes on from the blocks that it has, and keeps its failures.

    Version 2: 2 of 3 controllers updated

    Branch 1: updated, except for those kept back
         3 on version 1 is kept back
         2 on version 2 is up to date
         1 on version 2 is up to date

**Its relays do wait if the release can't relay for its version,** since their restarts would cut it
off for good. The report then says:

    Branch 1: held up by 3, which is kept back, and whose version 1 the release can't relay for

- Like any listed controller, it must have called in once before anyone restarts, and the pause
  after a start waits for it.
- The mark can't take back an approval that was sent before that start.
- The mark goes with the entry, so a controller that's moved to `retired` is served if it calls in.
- The simulator doesn't end by itself while one of its controllers is kept back.
- `status` from an earlier build can't read a report that has a kept controller.

## Pauses
The server may have missed a move, so it approves no restart:
- For 60 seconds from each start. This ends early once every controller that it remembers, and every
  id that the config retires, has had a new check-in saved. With no data and nobody retired, there's
  no pause.
- For 60 seconds from each check-in that can't be saved, as on a full disk. This doesn't end early,
  but the server can't remember it through a start of its own.

A controller that would have been approved is told to wait. Other answers and downloads go on. The
report's second line gives the pause that ends later:

    Restarts are paused until 2027-01-09T08:37:19Z, after a start of the server

**A move that no saved check-in shows can still strand a controller.** Its check-ins may be lost,
even for a whole pause, or be answered "outdated", as a new board's first is.

## Failed boots, new boards and retired ids
- A controller that falls back to older firmware after three approvals is given up on, even if it
  called in on the new firmware each time. The report says that it can't boot the release.
- A lost approval and then a power cut counts as one of those failures.
- A new board inherits its id's failures.
- The highest boot number, 4,294,967,295, locks an id out. Once that controller starts again it's told
  "outdated", and has no higher number to take.
- Retiring an id for one start clears both its failures and that lock. Move it from `controllers` to
  `retired`, start the server, move it back, and start the server again.
- A retired controller is forgotten at each start, even if it's still calling in. So take an id out
  of `retired` before putting it back in service. While a retired id stays quiet, the pause after
  each start lasts its whole 60 seconds.
- A replay of a retired controller's check-in needs no key, and is taken as new. It may hold up a
  relay, and it counts toward ending the pause after a start.

## What's proved
These hold for the check-ins that the server has saved, since it can't know of a change until it's
told. A controller can still be cut off if it falls back to old firmware after a relay is approved,
or if the config's `release.oldest_relayed` is too low and no controller runs the release. Nothing
checks that number against the image.

Where a rule says that a controller is answered, approved or given a block, what's proved is the
decision. That every answer goes out, and that a round has just the blocks that were picked for it,
is only tested.

A controller is *behind* each relay on its route, each that another's route has put ahead of it
since it last called in, and whatever those relays are behind.

**Restarts,** as the answer to a check-in gives them:
- No approval takes away another controller's compatible route. The new firmware can relay for every
  controller behind the one that restarts, even one that's kept back. That's so by the config's
  `oldest_relayed`, and by the number from each controller that runs exactly the release's version.
- Nothing is approved until every listed controller has called in, and so has every relay that's on
  a route and isn't retired.
- No relay is approved while a controller behind it needs the update, isn't kept back or silent, and
  hasn't failed to boot the image three times. Silence and failures are counted as NOTES.md says.
- A marked controller is never told to restart or to download. A new check-in from it is answered
  "wait" while it's below the release's version, and "up to date" otherwise.
- No controller is approved for an image after three failures with it. A fall back counts once, even
  after check-ins on the new firmware, and no check-in takes a failure away.
- A restart is approved only if the controller reports the SHA-256 of the release's whole image, and
  is never a downgrade. It neither begins nor goes on in a reported watering, however late within
  its 5 seconds it begins.
- No approval is sent during a pause. A pause begins whenever a check-in can't be saved, and each
  kind lasts just as long as "Pauses" says.
- Outside a pause, a controller that meets all of those, isn't marked, and hasn't itself failed
  three times, is approved, whatever other branches are doing.
- Controllers that are ready to restart can't wait for each other for ever: if one is held up only
  by ready ones, it or one behind it may go. This needs each relay's route to be shorter than the
  routes of those behind it.

**The image:**
- If the config gives a SHA-256, the server runs only with an image whose bytes have it. An answer
  offers or approves no other.

**Blocks,** which are queued by check-ins and sent in rounds:
- In each round, the copies that pass a hop don't exceed its allowance. A copy counts once against
  the office, each controller that it names and every relay that any of them is behind, by the
  routes that are saved when the round begins.
- A shared block names only controllers that can share, by the check-ins that are saved when the
  round begins. The server has the same address for them all.
- The server waits a second before each round, including the first. It sends each of the round's
  copies once, naming just the controllers that the copy is for.
- A round picks a block for a controller only if it's queued for that one, and takes it off the
  queue. It leaves a queued block for later only if a hop on its way is full.
- A marked controller's check-in queues no block for it.

**Interruptions:**
- A new check-in is answered only once it's saved, and only with what the rules decided. If a pause
  has begun meanwhile, an approval becomes "wait".
- All that it says is recorded. Each relay on its route that the server has a record of then counts
  as behind those that come before, and nothing else changes for any other controller.
- A late check-in never replaces a newer one. Retiring takes out only the controllers that the
  config names.
- A controller that needs the release and lacks any of the image is offered it again, unless it's
  kept back or has failed to boot it three times. The blocks picked for it are exactly those of the
  image that it asks for, by a list or by runs.
- A simulated controller keeps its blocks through a power cut, and asks only for those that it
  lacks.

**The report:**
- Every controller in a report was fetched in a page that named the release in its heading: the same
  version, image and configured `oldest_relayed`.

The proofs are about calls that return, and assume that Stet's store, timer and bit sets work as
documented.

## What's only tested
- That what the store accepted is still there after a crash, a power failure or a failing disk, and
  that a whole download resumes. That a record from an earlier build keeps its failures. That
  it opens as no sharer's was tried by hand.
- Reading the config, including who is marked, looking up a hop's allowance in it, and giving the
  rules the clock's time.
- That no block names a kept controller. Its check-ins and the rounds each have a claim, as above,
  but the queue's passing from one to the other is only tested. That the answers and the report are
  as before with nobody marked rests on the earlier tests, and was compared by hand with the build
  from before marks.
- That the pause after a start is given the right controllers to wait for, and that the rules for a
  check-in are told of a pause only when there is one.
- That the blocks picked for a check-in are the ones queued, and go to its address with the right
  bytes. That a relay's move empties the queue behind it, and that controllers take fair turns.
- That on its turn a sharer gets its lowest block, that all who may join a copy do, lowest id first,
  and that runs lapse after 60 seconds. Each step has a claim, but the rounds that put them together
  are only compared with a plain model.
- The datagrams and their seals. The proofs begin with a decoded check-in, and end before its answer
  is encoded.
- The rest of the report, including its order, whom it blames, its line about `oldest_relayed` and
  that it's complete after starting over. The rest of the simulator.
- That a controller keeps its side of the protocol, and that a rollout finishes. Random valleys are
  updated over a radio that loses, repeats, delays and damages datagrams. Simulated controllers
  don't move, so the server's answers to moves are also compared with a plain model.
- The largest sizes: 1,000 controllers, 32 relays deep, and a 16 MiB image. With all of them sharing
  at an allowance of 200, check-ins are answered within a second. None is answered while a round is
  worked out, which by hand took 0.04 seconds at that allowance, 0.6 at 10,000 and 4 at 100,000.
  Those tests use one trunk. Where routes cross, rounds take longer (see REVIEWS.md).
- That reports and answers are about as fast during and after an outage as before it, with 1,000
  controllers whose routes cross. test/outages.stet times the rules in groves of several shapes.
  `slow/outage.py tmp/main` times the built server through a real outage, and takes 11 minutes.
