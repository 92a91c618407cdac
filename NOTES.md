# Notes

## Open questions about the spec
- **Does rule 13 limit the landing's automatic drop?** No. An offered drop that comes too late changes nothing, so the landing still drops that marker if it would score, even for less than the offer. Holding it back would score nothing.
- **May a pilot vent on the turn that a burn lifts them?** It would cancel the lift, which is taking the burn back. So that vent is refused.
- **May an order be changed while rivals are still choosing?** No, for the same reason: every order is final once it's accepted.
- **If players choose only their height, who drops the markers?** The pilot does, with `drop`. It doesn't steer, and it doesn't use up the turn.
- **What happens at the edge of the map?** A wall would stop one balloon short of another in the same wind, so the map wraps around.

## Rules that must always hold
1. Balloons in the same layer and region drift by exactly the same amount.
2. My burn lifts me one layer on the following turn, not before, and nothing takes it back.
3. My notebook never rules out the true wind.
4. Rivals never see my order, my fuel, my notebook or my exact layer.
5. I score each target at most once, a nearer marker never scores less, and my points are never taken away.
6. A rival who goes silent or leaves can't stall my contest.
7. I feel only the wind at my own height. Until the landing, all else that I learn of the winds comes from the drifts that everyone sees.
8. A computer pilot knows nothing that a person in its seat wouldn't: no hidden wind, and no rival's order, fuel, notebook or exact layer.
9. Every rule that always holds for people holds for computer pilots too.
10. A computer pilot never stalls a flight, cuts a person's turn short, or keeps a contest alive with nobody in it.
11. All that a log says really happened, and a row never changes once it's there.
12. Asking for a log changes nothing in the flight, and nobody else is told.
13. If I type the drop that the game offered, my marker never scores less than that offer, however late it arrives.
14. Leaving after my order for turn 24 changes nobody's points, and doesn't change who wins.

## Other rules that a player would notice
- Commands and names ignore case. A name is 1 to 12 letters, digits, `-` or `_`, and is unique within its contest.
- There are no accounts. Anyone who knows a contest's name may join it, unless it's full or in the air.
- Nothing is saved. A contest ends when its last person leaves, on the ground or in the air, or when the server stops.
- On the ground, any person in a contest may `invite` a computer pilot, or `dismiss` one, whoever invited it. Names, refusals and notices are as for joining and leaving. In the air, that refusal comes before any about the name.
- The list of pilots, each turn's table and the result's rows mark a computer pilot `(computer)`. Other lines give just its name.
- A random seed is secret until the landing, which also shows the true winds. Anyone may choose a seed without the others agreeing. It's announced at the launch, since whoever chose it may know the winds.
- A pilot who drifts into another region feels their layer's wind there too, as soon as they arrive.
- Rivals are told that a person has chosen, and where anyone's marker fell and what it scored, as soon as it happens.
- Computer pilots drop and order as each turn begins, before people are shown it and before its time starts. Their drops are announced in seat order, and there's no "has chosen" notice for them.
- A computer pilot's choices depend only on its seat and on what it's shown of this flight, and never on the seed, even an announced one.
- When no remaining person has a marker left, the computer pilots fly the rest at once. People are sent those drops and the landing, without the turns between.
- With seven computer pilots, a turn takes under 20 ms.
- Over seeds 1 to 200, beside one person who only holds, a single computer pilot averages at least 110 points. So does each of three, and no two of those fly the same track throughout in more than 20 of the flights.
- `log` and `log NAME` work at any time in the air, for any pilot of that flight. A log has a row for each turn that has been flown, and each flight's logs begin empty. Its columns have fixed widths.
- In anyone's log but your own, the order, layer and burns are `-`, even for a computer pilot or someone who has left.
- A log's order is `-` for a turn in which the pilot gave none, though the balloon held.
- `log` with a bad name, or more than one, is refused for that first. Then it's refused as `look` is, and last for a name that isn't in the flight.
- An order that can't be carried out is refused, and the pilot chooses again. So is a drop that would score nothing.
- POINTS in `drop POINTS` is only digits, and may have leading zeros. Anything else after `drop` is refused first. Then come a bare `drop`'s refusals, and last the one for scoring too little.
- An order counts for the turn in which it arrives, even if it was typed for one whose time has just run out. A turn may run up to 200 ms past its time, and still takes orders until it's flown.
- A pilot who has left, or has dropped every marker, drifts on where rivals can watch. An order that they'd already given stands, and after that they hold. Their points stand too, and can win.
- A pilot who disconnects can't rejoin that flight. The others fly on, even if only one is left.
- A flight lands after turn 24, or sooner if no remaining pilot has a marker left. At the landing, each remaining pilot drops a marker automatically if it would score, in seat order. For both, a person who leaves after their order for turn 24 was accepted counts as remaining. Rivals are still told that they left, and the contest still ends with its last person.
- Top scorers share the win, and nobody wins with no points. The players stay together afterward, computer pilots included, and can `start` again.
- A connection is closed for a line over 256 bytes, for falling 64 KB behind in reading, for reading nothing for a minute once its socket is full, or after ten minutes of silence before joining or in the middle of a line.
