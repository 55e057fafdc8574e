# Updating Down the Valley

A UDP firmware server for irrigation controllers that reach the office through one another.

Controllers call in with their routes, versions and watering times. The server shares each hop's
allowance among the downloads that pass it, and approves restarts from the far end of each branch,
so that no update cuts off a controller that's still waiting. Downloads resume after an outage at
either end. One program has three commands: `serve`, `status`, and `simulate`, which plays a valley
of controllers. PROTOCOL.md has the datagrams, and NOTES.md the rules.

## Try it
This updates six simulated controllers in about 35 seconds.

    stet build
    export GROVE_KEY=$(head -c 24 /dev/urandom | base64)
    head -c 30000 /dev/urandom > tmp/firmware.bin
    tmp/main serve --listen 127.0.0.1:7700 --config demo/grove.json --data tmp/data &
    tmp/main simulate --server 127.0.0.1:7700 --controllers demo/valley.json --loss 10 &
    sleep 12
    tmp/main status --server 127.0.0.1:7700

The report lists each branch in its order of restarts, and looks like this:

    Version 2: 3 of 6 controllers updated

    Branch 1: held up by 3, which has a watering that ends at 2027-01-09T08:37:19Z
         3 on version 1 has a watering that ends at 2027-01-09T08:37:19Z
         2 on version 1 has verified its image, and restarts after 3
         4 on version 2 is up to date
         1 on version 1 has verified its image, and restarts after 3

    Branch 5: updated
         6 on version 2 is up to date
         5 on version 2 is up to date

The simulator ends once every controller is up to date. Stop the server with `kill %1`.

## Settings
GROVE_KEY has at least 16 bytes, and seals every datagram. It's trusted: whoever has it can speak
for any controller, or for the server.

The server reads its config (see demo/grove.json) and the image at startup, so restart it to change
them.

| Key | Meaning |
|-|-|
| `release.image` | The firmware's file, of up to 16 MiB. A relative path starts from the working folder |
| `release.version`, `release.oldest_relayed` | Its version, and the oldest version that it can relay for |
| `allowance`, `office_allowance` | Blocks of 512 bytes a second, 1 to 100,000, through each controller and through the office's radio |
| `controllers` | Each one's `id`, from 1 to 1,000, and its own `allowance` if that differs. List them all, since the server can't protect one that it has never heard of |
| `retired` | Optional. The ids of controllers that were taken out, and mustn't hold up a branch any more |

In the simulator's file (see demo/valley.json), a controller has an `id`, and may have a `route` from
the office outward, `version` (1), `oldest_relayed` (0), `restart_seconds` (3), `waterings` and
`power_cuts`. Their times are in seconds from the start of the simulation.

## What's proved
These hold for what controllers last reported. The server can't know of a change until it's told.
- No approval takes away another controller's compatible route. The new firmware can relay for every
  controller whose route passes through the one that restarts, and nothing is approved until every
  listed controller has called in.
- The rule for restarts refuses a relay while a controller behind it needs the update, has called in
  the last ten minutes, and hasn't failed to boot the image three times. It never allows a
  downgrade, and does allow a ready controller once all the others are updated.
- A restart is approved only if the controller reports the SHA-256 of the release's whole image, and
  no reported watering overlaps the restart, however late within its approval it begins.
- In each round, the blocks granted through a hop don't exceed its allowance.

## What's only tested
- That each grant carries its controller's route, that only granted blocks are sent, that rounds
  are at least a second apart, and that controllers take fair turns.
- That the server gives the rule for restarts the right times, so that it sees who is still waiting.
- That downloads resume, and that a check-in is on disk before it's answered, through crashes, power
  failures and a failing disk.
- Following relays that have moved, and the counting of silence and failed restarts.
- The config, the datagrams and their seals, the report and the simulator.
- That a controller keeps its side of the protocol, and that a rollout finishes. Random valleys are
  updated over a radio that loses, repeats, delays and damages datagrams.
- The largest sizes: 1,000 controllers, 32 relays deep, and a 16 MiB image.

That a late check-in never replaces a newer one is checked on every save.
