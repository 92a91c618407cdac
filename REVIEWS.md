# Reviews

## 2027-01-06, at e547a6e

**No bug found.** All of this was tried on the built server:

- **Whole flights.** 400 flights of two to eight pilots, people and computers, against a separately written model, including the smallest and largest seeds. They had refused and repeated orders, drops after an order, 552 departures and 183 early landings. People's positions, fuel and scores, the winners, 10,548 logs and 5,488 notebooks all agreed. Every computer pilot's track was one that legal orders could fly.
- **Odd input.** Capitals, tabs, CR LF, NUL, telnet bytes, text that isn't ASCII, lines of 256, 257 and 100,000 bytes, a whole flight piped in and then half-closed, 3,000 `look`s at once, and ten values of `--turn-time`.
- **Strangers and races.** Logs asked for from outside and from another contest, the same name in two contests, 20 joins at once, and 100 full contests ordering and reading logs together. A burst of 10,000 notices didn't cut off a rival who was reading.
- **Failures.** A reset connection just after a burn, a turn that ran out, a rival who stopped reading (cut off after 62 s), and a restart in mid-flight.
- **README.md's averages** for one, three and seven computer pilots are right to within a point.

### For the owner to decide

The notes allow each of these, but they could hurt a player.

1. **A `drop` that arrives just after the deadline spends the marker on the next square.** With `--turn-time 1s`, say `invite robo`, `start 13` and six `hold`s. The turn offers "`drop` now for 70". A `drop` sent 1.3 s later scores 20, for good. NOTES.md says this of late orders, but not of drops.
2. **An order that's sent twice can fly two turns.** After `invite robo` and `start 7`, two `burn`s sent together spend two burns, the second for a turn that the player hasn't seen. The repeat is refused only while another person is choosing.
3. **A lost connection ends that pilot's flight.** Joining again under the same name gives "that contest is in the air; wait for it to land". A restart ends every flight.
4. **Someone who walks away makes every turn take its whole time,** which is 24 minutes a flight by default. With 1 s turns, all 24 ran out. `dismiss` refuses a person, so the others have to wait or move to a new contest.
5. **`log NAME` has `-` for a rival's order, layer and burns,** though the ticket says "in the same columns". This is the first open question in NOTES.md. Showing them would break its rule 4.

The owner has already accepted that strangers could fill the server. With 3,000 idle connections, a flight carried on and a newcomer could join, though a burst of connections sometimes delayed that by a second or so.

## 2027-01-06, at c7acc45

**No bug found.** This review looked where the one above didn't, also on the built server:

- **The screen.** 74,707 screens from 300 flights, checked by a separately written reader: each square of the map, the directions to targets, the points offered, the prompt and who's still choosing, and then the result. Each contest flew three times, with seats changing in between, and names such as `log`, `left`, `computer` and `-`.
- **"Every contest reads as it does today."** Those flights read the same, byte for byte, on older builds: 210 on the one before logs, and 90 on the one before computer pilots.
- **Computer pilots.** Their flights didn't change with other names, earlier flights, requests for their logs, or a person who timed out instead of holding. They dropped and scored the same when flying the rest at once as when watched. One averaged 133 points over 5,000 random skies. With seven, the slowest of 4,800 turns took 19.5 ms, on a busy machine.
- **Seeds.** 300 random seeds were each shown only at the landing, and then gave the same flight again. 5,000 random skies all differed, and so did those of seeds with one bit set. `+7`, `0x10` and 2^64 + 7 are refused.
- **Twelve real minutes.** Silence before joining or in mid-line closed a connection at ten. Players who waited on the ground or in the air, or typed one line very slowly, kept their seats.
- **Connections.** A character at a time, first lines that resemble HTTP, a turn arriving in mid-line, 100 KB sent after `quit`, SIGTERM, and a server paused for 12 s in a 1 s turn, which cost no turn.
- **Load.** 3,000 contests timed out through all 24 turns together, and read alike. Four clients piping in flights with seven computer pilots didn't delay another contest's deadlines. The server held 14,936 contests, its limit for connections here, and the names tried afterward were free. 5,000 flights on one connection added under 100 KB of memory.

### For the owner to decide

The five cases above still stand. The notes allow these two as well.

1. **A `drop` after your order can lose a race with a rival's order, with time still left.** ann and bob say `start 13`, and hold six times. ann holds again, and `look` still offers "`drop` now for 70". If bob's order arrives just before her `drop`, it scores 20 from the next square, for good. README.md says to drop first, but the game itself doesn't.
2. **Someone who disconnects after their last order loses the landing's automatic drop.** ann and bob say `start 3` and hold 24 times, which shares the win at 20 points each. If ann's connection closes between her 24th `hold` and bob's, she gets 0, and bob wins alone.
