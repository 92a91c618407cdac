# Reviews

## 2027-01-06, at e547a6e

**No bug found.** All of this was tried on the built server:

- **Whole flights.** 400 flights of two to eight pilots, people and computers, against a separately written model, including the smallest and largest seeds. They had refused and repeated orders, drops after an order, 552 departures and 183 early landings. People's positions, fuel and scores, the winners, 10,548 logs and 5,488 notebooks all agreed. Every computer pilot's track was one that legal orders could fly.
- **Odd input.** Capitals, tabs, CR LF, NUL, telnet bytes, text that isn't ASCII, lines of 256, 257 and 100,000 bytes, a whole flight piped in and then half-closed, 3,000 `look`s at once, and ten values of `--turn-time`.
- **Strangers and races.** Logs asked for from outside and from another contest, the same name in two contests, 20 joins at once, and 100 full contests ordering and reading logs together. A burst of 10,000 notices didn't cut off a rival who was reading.
- **Failures.** A reset connection just after a burn, a turn that ran out, a rival who stopped reading (cut off after 62 s), and a restart in mid-flight.
- **README.md's averages** for one, three and seven computer pilots are right to within a point.

### For the owner to decide

The notes allow each of these, but they could hurt a player.

1. **A `drop` that arrives just after the deadline spends the marker on the next square.** With `--turn-time 1s`, say `invite robo`, `start 13` and six `hold`s. The turn offers "`drop` now for 70". A `drop` sent 1.3 s later scores 20, for good. NOTES.md says this of late orders, but not of drops.
2. **An order that's sent twice can fly two turns.** After `invite robo` and `start 7`, two `burn`s sent together spend two burns, the second for a turn that the player hasn't seen. The repeat is refused only while another person is choosing.
3. **A lost connection ends that pilot's flight.** Joining again under the same name gives "that contest is in the air; wait for it to land". A restart ends every flight.
4. **Someone who walks away makes every turn take its whole time,** which is 24 minutes a flight by default. With 1 s turns, all 24 ran out. `dismiss` refuses a person, so the others have to wait or move to a new contest.
5. **`log NAME` has `-` for a rival's order, layer and burns,** though the ticket says "in the same columns". This is the first open question in NOTES.md. Showing them would break its rule 4.

The owner has already accepted that strangers could fill the server. With 3,000 idle connections, a flight carried on and a newcomer could join, though a burst of connections sometimes delayed that by a second or so.
