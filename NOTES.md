# Notes

## Open questions about the spec
- **May a pilot vent on the turn that a burn lifts them?** It would cancel the lift, which is taking the burn back. So that vent is refused.
- **May an order be changed while rivals are still choosing?** No, for the same reason: every order is final once it's accepted.
- **If players choose only their height, who drops the markers?** The pilot does, with `drop`. It doesn't steer, and it doesn't use up the turn.
- **What happens at the edge of the map?** A wall would stop one balloon short of another in the same wind, so the map wraps around.
- **Must the server stand up to hostile strangers?** It assumes not. A player who has joined is never dropped for silence, so idle connections can fill the server for good. And a stranger who joins and leaves a contest thousands of times a second can push a player on a slow link 64 KB behind, which disconnects them. A time limit on the ground and a limit on each address's joins would curb these, but would also catch patient players and those who share an address.
- **May one player launch everyone into a sky that they already know?** Yes: anyone may say `start SEED`, and the others are only told so. The alternative is for all to agree first.

## Rules that must always hold
1. Balloons in the same layer and region drift by exactly the same amount.
2. My burn lifts me one layer on the following turn, not before, and nothing takes it back.
3. My notebook never rules out the true wind.
4. Rivals never see my order, my fuel, my notebook or my exact layer.
5. I score each target at most once, a nearer marker never scores less, and my points are never taken away.
6. A rival who goes silent or leaves can't stall my contest.
7. I feel only the wind at my own height. Until the landing, all else that I learn of the winds comes from the drifts that everyone sees.

## Other rules that a player would notice
- Commands and names ignore case. A name is 1 to 12 letters, digits, `-` or `_`, and is unique within its contest.
- There are no accounts. Anyone who knows a contest's name may join it, unless it's full or in the air.
- Nothing is saved. A contest ends when its last player leaves, or when the server stops.
- A random seed is secret until the landing, which also shows the true winds. A chosen seed is announced at the launch, since whoever chose it may know the winds.
- A pilot who drifts into another region feels their layer's wind there too, as soon as they arrive.
- Rivals are told that a pilot has chosen, and where a marker fell and what it scored, as soon as it happens.
- An order that can't be carried out is refused, and the pilot chooses again. So is a drop that would score nothing.
- An order counts for the turn in which it arrives, even if it was typed for one whose time has just run out. A turn may run up to 200 ms past its time, and still takes orders until it's flown.
- A pilot who has left, or has dropped every marker, drifts on where rivals can watch. An order that they'd already given stands, and after that they hold. Their points stand too, and can win.
- A pilot who disconnects can't rejoin that flight. The others fly on, even if only one is left.
- A flight lands after turn 24, or sooner if no remaining pilot has a marker left. At the landing, each remaining pilot drops a marker automatically if it would score.
- Top scorers share the win, and nobody wins with no points. The players stay together afterward, and can `start` again.
- A connection is closed for a line over 256 bytes, for falling 64 KB behind in reading, for reading nothing for a minute once its socket is full, or after ten minutes of silence before joining or in the middle of a line.
