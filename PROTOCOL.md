# The protocol
Each UDP datagram holds one message. Numbers are unsigned and big-endian. A *list* is a u8 count and
then its items.

A datagram begins with a u8 kind. It ends with a 32-byte seal: the HMAC-SHA-256 of all the bytes
before it, under the grove's key. One with a bad seal or a malformed message gets no reply.

## Check-in (kind 1, from a controller)
| Field | Type | Meaning |
|-|-|-|
| id | u16 | 1 to 1,000 |
| boot | u32 | Goes up each time that the controller starts |
| sequence | u32 | Goes up with each check-in since then, including retries |
| version | u32 | The firmware that it's running |
| oldest relayed | u32 | The oldest version that this firmware relays for, at most its own |
| restart seconds | u16 | The longest that its restart takes |
| route | list of u16 | Its relays, from the office outward: at most 32, all different, and not itself |
| waterings | list of (u32, u32) | Its next waterings, at most 8: seconds until each starts (0 if it has), and seconds from then until it ends (at least 1) |
| image | u8 and its fields | What's in its spare flash, as below |

| u8 | Image | Fields |
|-|-|-|
| 0 | empty | |
| 1 | partial | The 32-byte digest that was offered, a u16 count of the blocks that it has, and a list of at most 128 u16 numbers of blocks that it wants next |
| 2 | whole | The SHA-256 that it has computed from the whole image in its flash |

A controller checks in at least every 30 seconds, and at once if its route changes. It acts only on
the answer to its latest check-in. A second copy of a check-in gets no answer.

## A sharer's check-in (kind 6, from a controller)
It's like kind 1, except that a partial image ends with a list of at most 128 *runs* of blocks that
it wants. A run is a u16 first block, and a u16 count of at least 1. Runs may overlap or come in any
order. Answers follow the same rules for both kinds.

A controller is a *sharer* while the last check-in that the server has saved from it is of kind 6.

## Answer (kind 2, from the server)
The check-in's id, boot and sequence, and then a u8 and its fields:

| u8 | Advice | Fields | Meaning |
|-|-|-|-|
| 0 | wait | | There's nothing to do for now |
| 1 | outdated | boot: u32 | The server has seen a later check-in, as when a controller's board was replaced. Go on with a higher boot than this |
| 2 | up to date | | It runs the release, or something newer |
| 3 | download | version: u32, oldest relayed: u32, size: u32, SHA-256: 32 bytes | Carry on if this is the image in flash. Discard any other, or a whole one whose SHA-256 is wrong, and start again |
| 4 | restart | SHA-256: 32 bytes, seconds: u16 | Restart into the image with this digest, but only within that many seconds of *sending* the check-in, and not if its waterings have changed since |

A controller that sends another check-in has given up any approval that it had. So a late or
repeated approval does no harm, and a lost one is decided again.

## Block (kind 3, from the server)
The controller's id (u16), the release's version (u32), the block's number (u16), its size (u16) and
its bytes. Blocks are numbered from 0, and each but the last has 512 bytes.

The server sends a round of blocks about once a second. Each block that a check-in wants is sent
once, however often it's listed, as the allowances permit. The next check-in's list replaces what's
left. A number past the end of the image is ignored. To recover a lost block, ask for it again.

A sharer is sent the blocks of its runs in the same way, lowest first. What's left of them lapses 60
seconds after their check-in.

## Shared block (kind 7, from the server)
It's like kind 3, with a list of 2 to 255 u16 ids, ascending, in place of the one id. It counts
once against the office, each controller that it names, and each relay that any of them counts as
behind.

A controller *can share* if it, and every relay that it counts as behind, is a sharer. Only those are
ever named. A copy names controllers that want its block and last called from the same address and
port, and is sent there once. A block for one controller alone goes as kind 3, so a sharer has to
take both kinds. With its seal, a shared block has up to 1,064 bytes.

## Status (kinds 4 and 5)
These are between the `status` command and the server, and controllers needn't know them. Kind 4 has
a u16, and asks for the controllers whose ids are above it. Kind 5 is the `Page` of
src/status_page.stet, in Stet's own binary format.
