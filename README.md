# Updating Down the Valley

This is a UDP firmware server for irrigation controllers that reach the office through one another.
A controller that restarts cuts off everything behind it for a while, and for good if its new
firmware can't relay for theirs. So the server approves restarts from the far end of each branch,
and never during a watering. It shares each hop's allowance among the downloads that pass it, and
resumes them after an outage at either end.

One program has three commands. `serve` is the server, `status` reports who is holding up each
branch, and `simulate` plays a valley of controllers. PROTOCOL.md has the datagrams, and NOTES.md
the finer rules.

## Try it
Once it's built, this updates six simulated controllers in about 42 seconds.

    stet build
    export GROVE_KEY=$(head -c 24 /dev/urandom | base64)
    head -c 30000 /dev/urandom > tmp/firmware.bin
    rm -rf tmp/data
    tmp/main serve --listen 127.0.0.1:7700 --config demo/grove.json --data tmp/data &
    server=$!
    tmp/main simulate --server 127.0.0.1:7700 --controllers demo/valley.json > tmp/events &
    simulator=$!
    sleep 25
    tmp/main status --server 127.0.0.1:7700
    wait $simulator
    kill $server

The server prints two warnings, which "The data folder" explains, and a line for each approval. The
report lists each branch in its order of restarts:

    Version 2: 3 of 6 controllers updated

    Branch 1: held up by 3, which has a watering that ends at 2027-01-09T17:24:31Z
         3 on version 1 has a watering that ends at 2027-01-09T17:24:31Z
         2 on version 1 has verified its image, and restarts after 3
         4 on version 2 is up to date
         1 on version 1 has verified its image, and restarts after 3

    Branch 5: updated
         6 on version 2 is up to date
         5 on version 2 is up to date

Only the time varies, from about 22 seconds in until 3's watering ends at 30. An earlier report
shows downloads, whose counts differ from run to run. With `--loss 10`, the simulator loses a tenth
of the datagrams at random, and who holds up a branch differs too. tmp/events tells what each
controller did.

## Running a rollout
1. Set GROVE_KEY to the key that the controllers have. It's at least 16 bytes, and seals every
   datagram.
2. Write a config like demo/grove.json, and start `serve` with it. The server reads the config and
   the image only when it starts, so stop it with SIGTERM and start it again to change them.
3. Run `status` until every branch is updated.

| Key | Meaning |
|-|-|
| `release.image` | The firmware's file, of up to 16 MiB. A relative path starts from the working folder |
| `release.version`, `release.oldest_relayed` | Its version, and the oldest version that it can relay for |
| `release.sha256` | Optional, but give it. It's 64 hex digits in either case, taken from the original and not the copy. With any other value, even null, or a file that doesn't match, the server doesn't start or touch its data |
| `allowance`, `office_allowance` | Blocks of 512 bytes in any one second, 1 to 100,000, through each controller (its own included) and through the office's radio |
| `controllers` | Each one's `id`, from 1 to 1,000, its own `allowance` if that differs, and `keep` (false). List them all |
| `retired` | Optional. The ids of controllers that were taken out, and mustn't hold up a branch any more |

### What the report may say
- **"Has never called in."** Nobody restarts until every listed controller has, and every relay on a
  route that isn't retired, since it could be behind anyone.
- **"Restarts are paused until …"** The server may have missed a move, so for 60 seconds it tells
  those that it would approve to wait. That follows each start, and each check-in that can't be
  saved, as on a full disk. A start's pause ends early once everyone that's remembered or retired
  has had a new check-in saved. Downloads go on.
- **"Controller 2 runs the release and relays only from version 2, but the config says 1."** Correct
  the config. Meanwhile, restarts and the report go by the highest such number.
- **"Can't boot the release."** It fell back to older firmware after three approvals, and is given
  up on. Like one that's silent or kept back, it holds its relays only if the release can't relay
  for it.
- **"Unshared because of 5."** Newer firmware calls in as a *sharer*, and one copy of a block serves
  many that *can share*, which means that all their relays are sharers too. This names a relay that
  isn't.

### Keeping a controller back, and retiring one
To have a controller sit out a release, mark its entry, as in `{ "id": 3, "keep": true }`, and start
the server again. It's *kept back* while it runs a version below the release's: it's told to wait,
whatever is in its flash, and gets no blocks. It still relays, so its allowance and whether it's a
sharer still count. Once the mark is off, it goes on from the blocks that it has.

A retired controller is forgotten at each start, and is treated as new if it calls in. So take an id
out of `retired` before putting it back in service. To clear an id's failures, or a boot number that
locks it out, move it from `controllers` to `retired`, start the server, move it back, and start the
server again. Read limits 6 and 7 first.

### The data folder
`--data` names the folder where the server remembers each controller's route, version and failures.
It's `data` by default, and is created if need be. A first start prints two warnings:
- **`DATA_THERE`:** the folder has no data, so the server starts knowing nobody. That's right only
  the first time. Afterward set `DATA_THERE=1`, and it will refuse to start on a mistyped path or an
  unmounted disk.
- **`BACKUP_SENT`:** the server knows of no backup off this machine, and says so at every start. Set
  it to the folder where the backup tool that `stet deploy backup` writes leaves its receipt, or to
  `none` if you back up another way or not at all.

### Upgrading the server
Stop it, copy the data folder, and start the new build on the original. Data from any earlier build
opens, but an earlier build may not read it afterward, so going back takes that copy. Replace the
program wherever you run `status` too, since that must be from the same build as the server.

### Exit codes
| Code | Meaning |
|-|-|
| 0 | The command finished, or the server was told to stop |
| 1 | Any other failure, such as a port that's in use, or no answer to `status` |
| 2 | A bad option, key, config, image or simulator's file, or data that's missing despite `DATA_THERE` or that this build can't keep |
| 3 | Another server has the data open, or its last backup is newer |
| 4 | The data is damaged, so restore a backup |
| 101, 102, 143 | The program panicked, ran out of memory, or was stopped in the middle of a write |

### The simulator
In its file (see demo/valley.json), a controller has an `id`, and may have a `route` from the office
outward, `version` (1), `oldest_relayed` (0), `restart_seconds` (3), `shares` (false), `waterings`
and `power_cuts`. Times are in seconds from the start. The simulator ends once every controller is
up to date.

## Limits
The worst come first.

**These can cut a controller off for good, or install the wrong firmware:**

1. Whoever has GROVE_KEY can speak for any controller, or for the server.
2. Without `release.sha256`, a half-copied file is served as the whole image, and restarts into it
   are approved.
3. Nothing checks `release.oldest_relayed` against the image. If it's too low, that's caught only
   while a controller runs the release, and not before, or after that one falls back or is retired.
4. A relay doesn't wait for new firmware behind it to settle. One check-in on it is enough, even
   from a controller that has fallen back twice. If it falls back again it may be stranded, and the
   report goes on calling it up to date.
5. The server knows only what saved check-ins show, so it can't protect an unlisted controller that
   it has never heard of, or one whose move it missed.
   - Check-ins may be lost, even for a whole pause. An outage of the office's radio begins no pause,
     and a start replaces the pause after a failed save with its own, which can end early.
   - A check-in that's answered "outdated" holds no relay, so one can be approved just after a new
     board's first call on old firmware.
6. A replay of a retired controller's check-in needs no key, and is taken as new, even after the id
   is put back, until the controller next calls. It can pass for "up to date" and let a relay go,
   hold one up, or count toward ending the pause after a start.
7. A mark and an allowance go with the entry in `controllers`. While an id is retired, even to clear
   its failures, it can be updated, and relays at the usual allowance. Nor can a mark take back an
   approval that was already sent.

**These can hold a rollout up:**

8. A kept controller that the release can't relay for holds its relays, and the report says so. One
   that has never called in holds every branch, as any listed one does.
9. A controller that keeps finishing with the wrong SHA-256, or passes up every approval, holds its
   relays for ever. The report says only that it's downloading or restarting.
10. Routes that contradict each other can make two relays wait for each other. Each "restarts after"
    the other, and nothing points to the controller whose route is wrong.
11. A lost approval and then a power cut counts as a failed boot, so "can't boot the release" may be
    said of one that never tried it. A new board inherits its id's failures.
12. The highest boot number, 4,294,967,295, locks an id out, since after its next boot it's told
    "outdated" and has no higher one to take. It's then reported as silent though it calls, and
    after 10 minutes a relay that can relay for it goes ahead.

**These cost time:**

13. No check-in is answered while a round of blocks is worked out. With 1,000 sharers on one trunk,
    that took 0.04 seconds at an allowance of 200, 0.6 at 10,000 and 4 at 100,000. Where routes
    cross, it took 0.7 (with a 1 MiB image), up to 5, and 22. An approval lasts only 5.
14. Setting the date back can still slow the search for silent controllers. If it's set to before
    many of them last came back, but not their relays, and they go quiet, each needs a search of its
    own.
15. A stranger who delivers a captured check-in first, from another port, gets its answer and its
    blocks, with no key. The controller's next check-in puts that right.
16. If a relay falls back to old firmware, shared blocks are sent its way until a check-in that says
    so is saved. Those behind it then ask again.
17. While a retired id stays quiet, the pause after each start lasts its whole 60 seconds.

**These affect only the report or the simulator:**

18. The line of a controller that has given up can end "and restarts after 2", though it won't
    restart.
19. The simulator never ends while a controller is kept back or given up on, and doesn't say why.
    Each run begins on the old firmware, which counts as a failed boot, so the fourth against one
    server and image hangs.
20. A simulated controller throws away its blocks if `release.oldest_relayed` changes, though the
    image is the same.

## What's proved
These hold for the check-ins that the server has saved. Where one says that a controller is
answered, approved or given a block, what's proved is the decision. The proofs are about calls that
return, and assume that Stet's store, timer and bit sets work as documented.

A controller is *behind* each relay on its route, each that another's route has put ahead of it
since it last called in, and whatever those relays are behind.

**Restarts**
- No approval takes away another controller's compatible route. The release can relay for everyone
  behind the one that restarts, by the config's number and by that of each controller that runs it.
- Nothing is approved until every listed controller, and every relay on a route that isn't retired,
  has called in.
- No relay is approved while a controller behind it needs the update, isn't kept back or silent, and
  hasn't given up. Silence and failed boots are counted as NOTES.md says, and no check-in takes a
  failure away.
- A controller is approved only if it reports the SHA-256 of the whole image, and never for a
  downgrade or after three failures with that image. The restart neither begins nor goes on in a
  reported watering, however late within its 5 seconds it begins.
- A marked controller is never told to restart or to download. It's told to wait until it's up to
  date.
- No approval is sent during a pause. One begins whenever a check-in can't be saved, and each kind
  lasts just as long as is said above.
- Outside a pause, a controller that meets all of those is approved, whatever other branches are
  doing.
- If a ready controller is held up only by ready ones, it or one behind it may go. This needs each
  relay's route to be shorter than the routes of those behind it.

**The image and its blocks**
- If the config gives a SHA-256, the server runs only with an image that has it, and offers or
  approves no other.
- The server waits a second before each round of blocks, and the round's copies don't exceed any
  hop's allowance. A copy counts once against the office, each controller that it names and every
  relay that any of them is behind when the round begins. Each is sent once, naming just those that
  it's for.
- A shared block names only controllers that can share when the round begins, and that have one
  address.
- A round picks only queued blocks, and takes them off the queue. It leaves one for later only if a
  hop on its way is full. A marked controller's check-in queues none.

**Interruptions**
- A new check-in is answered only once it's saved, and only with what the rules decided, except that
  an approval becomes "wait" if a pause has begun meanwhile.
- All that it says is recorded. Each known relay on its route then counts as behind those that come
  before, and nothing else changes for any other controller.
- A late check-in never replaces a newer one. Retiring takes out only those that the config names.
- A controller that needs the release and lacks any of it is offered it again, unless it's kept back
  or has given up. The blocks picked for it are exactly those of the image that it asks for.
- A simulated controller keeps its blocks through a power cut, and asks only for those that it
  lacks.

**The report**
- It's made only from pages that the server sent, and they all name one release: the same version,
  image and configured `oldest_relayed`.

## What's only tested
- Saved data outlasts a crash, a power failure or a failing disk, a whole download resumes, and a
  record from an earlier build keeps its failures. That it opens as no sharer's was tried by hand.
- The config is read as described, and the rules are given the right marks, allowances, time and
  pause. The pause after a start is given the right controllers to wait for.
- Datagrams are laid out and sealed as PROTOCOL.md says, and every answer goes out. The proofs begin
  with a decoded check-in, and end before its answer is encoded.
- The blocks picked for a check-in are the ones that are queued and then sent, to its address and
  with the right bytes, so none names a kept controller. A relay's move empties the queue behind it.
- Controllers take fair turns, a sharer gets its lowest block first, all who may join a copy do, and
  runs lapse after 60 seconds. Whole rounds are compared with a plain model.
- The rest of the report is right, including its wording, its order, whom it blames and that it's
  complete after starting over. So is the rest of the simulator.
- Controllers keep their side of the protocol, and a rollout finishes, in random valleys whose radio
  loses, repeats, delays and damages datagrams. Simulated controllers don't move, so the answers to
  moves are compared with a plain model.
- The server works at the largest sizes: 1,000 controllers, 32 relays deep, and a 16 MiB image. With
  all of them sharing on one trunk at an allowance of 200, it answers within a second.
- Reports and answers are about as fast during and after an outage as before it, even where routes
  cross. `slow/outage.py tmp/main` times that on the built server, and takes 11 minutes.
