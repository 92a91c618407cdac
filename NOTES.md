# Notes

## Open questions about the spec
- **May a pilot vent on the turn that a burn lifts them?** It would cancel the lift, which is taking the burn back. So that vent is refused.
- **May an order be changed while rivals are still choosing?** No, for the same reason: every order is final once it's accepted.
- **If players choose only their height, who drops the markers?** The pilot does, with `drop`. It doesn't steer, and it doesn't use up the turn.
- **What happens at the edge of the map?** A wall would stop one balloon short of another in the same wind, so the map wraps around.

## Rules that must always hold
1. Balloons in the same layer and region drift by exactly the same amount.
2. My burn lifts me one layer on the following turn, not before, and nothing takes it back.
3. My notebook never rules out the true wind.
4. Rivals never see my order, my fuel, my notebook or my exact layer.
5. I score each target at most once, a nearer marker never scores less, and my points are never taken away.
6. A rival who goes silent or leaves can't stall my contest.
