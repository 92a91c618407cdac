# Notes

There are no open questions about the spec.

## Rules that must always hold
1. Balloons in the same layer and region drift by exactly the same amount.
2. My burn lifts me one layer on the following turn, not before, and nothing takes it back.
3. My notebook never rules out the true wind.
4. Rivals never see my order, my fuel, my notebook or my exact layer.
5. I score each target at most once, a nearer marker never scores less, and my points are never taken away.
6. A rival who goes silent or leaves can't stall my contest.
7. I feel only the wind at my own height. Until the landing, all else that I learn of the winds comes from the drifts that everyone sees.
8. Every rule here holds for computer pilots too. So one knows nothing that a person in its seat wouldn't, and never stalls a flight. Nor does it cut a person's turn short, or keep a contest alive with nobody in it.
9. All that a log says really happened, and a row never changes once it's there. Asking for a log changes nothing in the flight, and nobody else is told.
10. If I type the drop that the game offered, it never scores less than that offer, however late it arrives. This is only about the drop that I type. If that's refused, the landing may still drop the marker for less.
11. Leaving after my order for turn 24 changes nobody's points, and doesn't change who wins.

## Other rules that a player would notice

### Commands and refusals
- Commands and names ignore case. A name is 1 to 12 letters, digits, `-` or `_`, and is unique within its contest. POINTS in `drop POINTS` is only digits, and may have leading zeros.
- A line that's badly formed is refused for that first. Next comes not having joined a contest, or for `join`, being in one already. Then comes the contest's being in the air or on the ground, and only then the rest of what the line asks. So in the air, `invite ann` and `dismiss zed` both get "that contest is in the air; wait for it to land", whoever has those names.
- An order that can't be carried out is refused, and the pilot chooses again. `drop POINTS` is refused for scoring too little only if a bare `drop` would be accepted.
- A turn may run up to 200 ms past its time, and still takes orders until it's flown.

### Contests
- There are no accounts, and nothing is saved. A contest ends when its last person leaves, on the ground or in the air, or when the server stops.
- A random seed is secret until the landing. Anyone may choose a seed without the others agreeing. It's announced at the launch, since whoever chose it may know the winds.
- A connection is closed for a line over 256 bytes, for falling 64 KB behind in reading, for reading nothing for a minute once its socket is full, or after ten minutes of silence before joining or in the middle of a line.

### Flights
- A pilot who drifts into another region feels their layer's wind there too, as soon as they arrive.
- Rivals are told that a person has chosen, that they've left, and where anyone's marker fell and what it scored, as soon as it happens.
- A pilot who has left, or has dropped every marker, drifts on where rivals can watch. An order that they'd already given stands, and after that they hold. Their points stand too, and can win. One who has left can't rejoin that flight, and the others fly on, even if only one is left.
- A flight lands after turn 24, or sooner if no remaining pilot has a marker left. The landing's drops are made in seat order. A person who leaves after their order for turn 24 was accepted counts as remaining.
- Top scorers share the win, and nobody wins with no points. The players stay together afterward, computer pilots included, and can `start` again.
- Any pilot of the flight has a log that can be read at any time in the air, even a computer pilot or someone who has left, whose secrets are `-` like any rival's. Its columns have fixed widths.

### Computer pilots
- Any person may dismiss a computer pilot, whoever invited it. Its name, refusals and notices are as for a person who joins or leaves.
- The list of pilots, each turn's table and the result's rows mark a computer pilot `(computer)`. Other lines give just its name.
- Computer pilots drop and order before people are shown the turn, and before its time starts. Their drops are announced in seat order, and there's no "has chosen" notice for them. When they fly the rest at once, people are sent those drops and the landing, without the turns between.
- A computer pilot's choices depend only on its seat and on what it's shown of this flight, and never on the seed, even an announced one.
- With seven computer pilots, a turn takes under 20 ms.
- Over seeds 1 to 200, beside one person who only holds, a single computer pilot averages at least 110 points. So does each of three, and no two of those fly the same track throughout in more than 20 of the flights.
