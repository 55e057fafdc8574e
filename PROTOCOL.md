# The protocol
Each UDP datagram holds one message. Numbers are unsigned and big-endian. A *list* is a u8 count and
then its items.

A datagram begins with a u8 kind. It ends with a 32-byte seal: the HMAC-SHA-256 of all the bytes
before it, under the grove's key. One with a bad seal or a malformed message gets no reply.

## Check-in (kind 1, from a controller)
| Field | Type | Meaning |
|-|-|-|
| id | u16 | 1 to 1,000 |
| boot | u32 | Goes up each time that the controller starts |
| sequence | u32 | Goes up with each check-in since then, including retries |
| version | u32 | The firmware that it's running |
| oldest relayed | u32 | The oldest version that this firmware relays for, at most its own |
| restart seconds | u16 | The longest that its restart takes |
| route | list of u16 | Its relays, from the office outward: at most 32, all different, and not itself |
| waterings | list of (u32, u32) | Its next waterings, at most 8: seconds until each starts (0 if it has), and seconds from then until it ends (at least 1) |

A controller checks in at least every 30 seconds, and acts only on the answer to its latest
check-in. A second copy of a check-in gets no answer.

## Answer (kind 2, from the server)
The check-in's id, boot and sequence, and then a u8 and its fields:

| u8 | Advice | Fields | Meaning |
|-|-|-|-|
| 0 | wait | | There's nothing to do for now |
| 1 | outdated | boot: u32 | The server has seen a later check-in, as when a controller's board was replaced. Go on with a higher boot than this |
