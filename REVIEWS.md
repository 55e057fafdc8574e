# Reviews

## 2027-01-09, after `keep`
Two bugs, neither of which breaks a safety rule. All of this was seen in the built program, with a
client written from PROTOCOL.md.

### Bugs
**1. After an outage, a large grove whose routes cross stalls the server, and `status` fails.**
- Input: the config lists 1 to 1,000, and the release is version 2, with 10 blocks. Each controller
  calls in once, on version 1 with an empty flash, and then nobody calls for 10 minutes. The grove
  is in `L` layers, and each controller picks its own relay in every layer ahead of it:

      W = 1000 // L
      route = [W*r + 1 + (id*r + id//W) % W for r in range(min((id - 1)//W, L - 1))]

- Right answer: the report, and answers to check-ins, about as fast as before the outage. These
  routes are within PROTOCOL.md's limits, and an outage is when the operator needs the report.
- With `L = 32`, `status` took 1.6 seconds before the outage. After it, it failed twice out of two
  with "the server didn't answer, so check its address and GROVE_KEY", though both were right. The
  next check-in then waited 14 seconds for its answer.
- With `L = 20`, `status` went from 0.6 seconds to 68, and with `L = 10` from 0.2 to 9.
- It needs no `status`. With `L = 32`, everyone came back with the whole image, and called every 30
  seconds in a random order. Of the first 3,000 answers, 2,510 took over 5 seconds, which is longer
  than an approval lasts. The slowest took 54. The server then caught up.
- A plain tree of 1,000, 32 deep, wasn't affected. With half of it on new routes, `status` went
  from 1 second to 14.

**2. The report promises a restart to a controller that has given up.** This one is minor.
- Input: 2 is behind 1, and calls on version 2. Controller 1 calls on version 1 with the whole image
  in boots 1 to 4, and so fails three times. Then 2 calls in a new boot, on version 1.
- Right answer: `1 on version 1 can't boot the release`, since by rule 8 it won't restart again.
- It printed `1 on version 1 can't boot the release, and restarts after 2`.

### Gaps for the owner to decide
The routes of 1, 2 and 3 are [], [1] and [1, 2], and the release is version 2. The first three can
cut a controller off for good.

1. **Should a wrong `oldest_relayed` in the config be caught?** The config said 1, and 3 was kept
   back on version 1, with the route [1]. Controller 2 came up on the release, and reported that it
   relays only for version 2. Controller 1 was still told to restart. With 3 behind 2 it's the same,
   and the report ends as "updated, except for those kept back", even if 3 is never heard again.
2. **Should a relay wait for new firmware to settle?** The release relays only for version 2.
   Controller 3 had called in on it and fallen back twice. After one more check-in on version 2,
   relay 2 was approved at once. A third fall back would strand 3, which the report would go on
   calling up to date.
3. **Should a check-in that's answered "outdated" hold its relays?** The release relays only for
   version 2, and 3 was up to date. Its new board called on version 1, and was told "outdated".
   Relay 2 called next, and was approved. Likewise, a controller that's locked out by the highest
   boot number is reported as silent while it calls every 10 seconds, and a relay whose new firmware
   can relay for it goes ahead after 10 minutes.
4. **Should a mark outlast retiring?** With a marked 3 moved to `retired`, it was told to download
   and then to restart. README.md gives that very move as the way to clear failures, so following it
   can update the one controller that mustn't be. An approval from just before the mark stands too.
5. **Should relays wait for a kept controller that the release can't relay for?** They do, against
   the ticket's words and with SPEC.md, and the report says why. This is NOTES.md's open question.
   A marked controller that has never called in holds up every branch, as any listed one does.
6. **Does it matter that a stranger can divert a download?** A captured check-in was delivered first
   from another port, with no key. The answer and the blocks went there, and the controller's own
   copy got nothing. Its next check-in puts that right.

### Tried, with nothing found
- The ticket's cases 1 to 3, 5 and 7. In 150 random groves, with moves, marks that come and go,
  waterings, failed boots and kills, 23,000 answers and the reports agreed with a separate model.
- Ten real minutes of silence behind kept, dead and flaky relays, and the edges of a watering.
- Datagrams of 0 to 65,507 bytes with no seal, 60,000 sealed but damaged ones, replays, and 200
  controllers that all called at once, twice each.
- Odd configs, images and keys. Data that was cut short, damaged, removed while in use, reached
  through a link, opened twice or written by the build from before pauses. Writes that fail and then
  work again.
- The demo, and simulated rollouts of 1,000 controllers and of a 16 MiB image. With 1,000 sharers at
  an allowance of 100,000, a round held up answers for 2 seconds, as README.md warns.
