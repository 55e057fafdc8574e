# Reviews

## 2027-01-09, after `keep`
Two bugs, neither of which breaks a safety rule. All of this was seen in the built program, with a
client written from PROTOCOL.md.

### Bugs
**1. After an outage, a large grove whose routes cross stalls the server, and `status` fails.**
- Input: the config lists 1 to 1,000, and the release is version 2, with 10 blocks. Each controller
  calls in once, on version 1 with an empty flash, and then nobody calls for 10 minutes. The grove
  is in `L` layers, and each controller picks its own relay in every layer ahead of it:

      W = 1000 // L
      route = [W*r + 1 + (id*r + id//W) % W for r in range(min((id - 1)//W, L - 1))]

- Right answer: the report, and answers to check-ins, about as fast as before the outage. These
  routes are within PROTOCOL.md's limits, and an outage is when the operator needs the report.
- With `L = 32`, `status` took 1.6 seconds before the outage. After it, it failed twice out of two
  with "the server didn't answer, so check its address and GROVE_KEY", though both were right. The
  next check-in then waited 14 seconds for its answer.
- With `L = 20`, `status` went from 0.6 seconds to 68, and with `L = 10` from 0.2 to 9.
- It needs no `status`. With `L = 32`, everyone came back with the whole image, and called every 30
  seconds in a random order. Of the first 3,000 answers, 2,510 took over 5 seconds, which is longer
  than an approval lasts. The slowest took 54. The server then caught up.
- A plain tree of 1,000, 32 deep, wasn't affected. With half of it on new routes, `status` went
  from 1 second to 14.

**2. The report promises a restart to a controller that has given up.** This one is minor.
- Input: 2 is behind 1, and calls on version 2. Controller 1 calls on version 1 with the whole image
  in boots 1 to 4, and so fails three times. Then 2 calls in a new boot, on version 1.
- Right answer: `1 on version 1 can't boot the release`, since by rule 8 it won't restart again.
- It printed `1 on version 1 can't boot the release, and restarts after 2`.

### Gaps for the owner to decide
The routes of 1, 2 and 3 are [], [1] and [1, 2], and the release is version 2. The first three can
cut a controller off for good.

1. **Should a wrong `oldest_relayed` in the config be caught?** The config said 1, and 3 was kept
   back on version 1, with the route [1]. Controller 2 came up on the release, and reported that it
   relays only for version 2. Controller 1 was still told to restart. With 3 behind 2 it's the same,
   and the report ends as "updated, except for those kept back", even if 3 is never heard again.
2. **Should a relay wait for new firmware to settle?** The release relays only for version 2.
   Controller 3 had called in on it and fallen back twice. After one more check-in on version 2,
   relay 2 was approved at once. A third fall back would strand 3, which the report would go on
   calling up to date.
3. **Should a check-in that's answered "outdated" hold its relays?** The release relays only for
   version 2, and 3 was up to date. Its new board called on version 1, and was told "outdated".
   Relay 2 called next, and was approved. Likewise, a controller that's locked out by the highest
   boot number is reported as silent while it calls every 10 seconds, and a relay whose new firmware
   can relay for it goes ahead after 10 minutes.
4. **Should a mark outlast retiring?** With a marked 3 moved to `retired`, it was told to download
   and then to restart. README.md gives that very move as the way to clear failures, so following it
   can update the one controller that mustn't be. An approval from just before the mark stands too.
5. **Should relays wait for a kept controller that the release can't relay for?** They do, against
   the ticket's words and with SPEC.md, and the report says why. This is NOTES.md's open question.
   A marked controller that has never called in holds up every branch, as any listed one does.
6. **Does it matter that a stranger can divert a download?** A captured check-in was delivered first
   from another port, with no key. The answer and the blocks went there, and the controller's own
   copy got nothing. Its next check-in puts that right.

### Tried, with nothing found
- The ticket's cases 1 to 3, 5 and 7. In 150 random groves, with moves, marks that come and go,
  waterings, failed boots and kills, 23,000 answers and the reports agreed with a separate model.
- Ten real minutes of silence behind kept, dead and flaky relays, and the edges of a watering.
- Datagrams of 0 to 65,507 bytes with no seal, 60,000 sealed but damaged ones, replays, and 200
  controllers that all called at once, twice each.
- Odd configs, images and keys. Data that was cut short, damaged, removed while in use, reached
  through a link, opened twice or written by the build from before pauses. Writes that fail and then
  work again.
- The demo, and simulated rollouts of 1,000 controllers and of a 16 MiB image. With 1,000 sharers at
  an allowance of 100,000, a round held up answers for 2 seconds, as README.md warns.

## 2027-01-09, a second look
Three minor bugs, two of them in the simulator. None breaks a rule for restarts or allowances. All
of this was seen in the built program, with no code changed since the review above.

### Bugs
**1. The simulator says "Every controller is up to date" while one is still downloading.**
- Input: the config lists 1, with an allowance of 2, and 2. The release is version 2, with 1 block.
  The simulator has `{"id": 1}` and `{"id": 2, "waterings": [{"starts_at": 0, "lasts": 15}]}`. After
  10 seconds, start the server again with version 3, of 100 blocks.
- Right answer: it runs until both are on version 3. README.md says that it "ends once every
  controller is up to date".
- At 18 seconds it printed that line and exited with 0. Its last word on 1 was "is downloading, on
  version 2", and `status` said `1 on version 2 has 12 of 100 blocks`.

**2. `status` counts controllers as updated to a release that none of them runs.**
- Input: 1,000 controllers have called in on the release, version 2, by the routes above with
  `L = 32`. Halfway through a `status`, which takes 0.4 seconds, stop the server and start it again
  with version 3.
- Right answer: `Version 3: 0 of 1000`, the report for version 2, or a failure. NOTES.md lets lines
  be moments apart, but nobody ran version 3 at any moment.
- It printed `Version 3: 736 of 1000 controllers updated`, with 736 lines of "on version 2 is up to
  date", and exited with 0. The next `status` was right.

**3. A simulated controller throws away its blocks, though the image hasn't changed.**
- Input: one controller, an allowance of 5 and an image of 100 blocks. Once it has 50, change only
  `release.oldest_relayed`, from 2 to 1, and start the server again.
- Right answer: it goes on. PROTOCOL.md says "Carry on if this is the image in flash", and the size
  and SHA-256 are the same. Rule 6 says so too.
- Three seconds later it had 10 blocks. After the same start with no change, it had 65.

### Gaps for the owner to decide
The release is version 2. In the first two it relays only for version 2, and a controller is cut off
for good.

1. **Should an outage of the office's radio pause restarts, as a start does?** Relay 1 had its image
   and was watering. Then nobody called for 4 minutes, while 3, on version 1, moved behind it. Its
   first check-in afterward was approved, just before 3's came. README.md warns of missed moves, but
   here the server could see that it had heard nobody.
2. **Should clearing failures leave an id open to replays?** Controller 2, behind 1, had fallen back
   three times. It was retired for one start and put back, as README.md says. Before it next called,
   one of its old check-ins on version 2 was replayed, with no key. The report called it up to date,
   and 1 was approved. README.md says only that such a replay may hold a relay up.
3. **Should an allowance outlast retiring?** Relay 1 had an allowance of 2, and the usual one was
   100. In the start that retired it to clear its failures, it still called in and relayed, and a
   round sent 100 blocks through it.
4. **Should the config give the image's size or SHA-256?** The server was started while the file had
   only 1,000 of its 5,120 bytes, as during a copy. It served those as the whole image, with no
   warning, and approved a restart into them after the file was complete.
5. **Should a controller that never gets anywhere be given up on, or at least pointed out?** One
   kept finishing with the wrong SHA-256, as with bad flash, and another passed up every approval.
   After 11 minutes and 66 tries each, both still held their relays, which could have relayed for
   them. The report said only "has 0 of 10 blocks" and "is restarting".
6. **Should the report say when controllers wait for each other?** Relay 2 moved ahead of 1, and 3,
   which was up to date, kept giving [1, 2] for its route, against PROTOCOL.md. Calling in the order
   2, 3, 1, both relays waited in all 20 turns. Each "restarts after" the other, and nothing points
   to 3. Its right route freed them.
7. **Is "can't boot the release" right for one that never tried it?** Three lost approvals, each
   followed by a power cut, gave that, as README.md warns, and held its relay. Likewise, the fourth
   run of the simulator against one server and image hung, without saying why.
8. **Are the largest allowances meant for groves whose routes cross?** With no outage, 1,000 sharers
   at `L = 32` each asked for a 16 MiB image. A round held up answers for 22 seconds at an allowance
   of 100,000, and for up to 5 at 10,000. README.md has 4 and 0.6, for one trunk. At 200, with a
   1 MiB image, it was 0.7.

### Tried, with nothing found
- The blocks themselves, in 100 random groves with moves, both kinds of check-in, two ports and
  marks. Each of 2,564 copies had the right bytes and address, was asked for, and was shared only by
  those that can share. No round was over an allowance, or left a block that had room.
- 300,000 check-ins from 1,000 controllers. The data stayed under 6 MB and memory under 12 MB, and
  the server started again at once after a kill.
- 1,000 simulated sharers with a 512 KiB image, to the end, and with 16 MiB, for 90 seconds.
- A captured request for `status`, replayed 500 times a second at one trunk of 1,000.
- `keep` as null, twice or misspelled, an image inside the data folder, a second server on the same
  port, IPv6, waterings that overlap or last 136 years, and a restart that takes 15 minutes.
