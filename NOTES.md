# Notes

## Rules that must always hold
1. A point is accepted only after it meets the original tolerance with temporary aids switched off.
2. At one point, the same remedy is never tried twice from the same starting answer, whether or not the start is loaded again.
3. The rounds granted never exceed the budget for a point, or the budget for the whole scan.
4. An order only asks for an answer that the caller has: the one that's now saved for the nearest accepted point on that side.
5. An accepted answer is never lost, and is only replaced by one of lower energy. Given the same reports, a scan with the sweep on ends with every answer that it would have had with it off, or a lower one.
6. The scan doesn't end while a point is owed a start and both budgets allow it a round. A failed point is owed each neighbor's answer, each side of a jump is owed the other's, and the sweep, if it's on, owes every point its starts.
7. `smaller_steps` is never ordered to go on from a round that's worse off than the first round since its start was loaded.
8. A point never fails as `no_remedy_left` if one of its calculations was too slow.
9. Two points are only `agreed` if each has converged, with aids off, from the other's present answer to within 1% of `jump_size` of its own.
10. A change of the budgets never alters the waiting order or a saved answer. One that's refused, or that sets the budgets to what they already are, changes nothing at all.

## Other rules
**Judging a calculation**
- It's judged on its last `patience` rounds, counted afresh after each remedy and each check. Until it has had that many, it's progressing.
- It's progressing if its error, as a geometric mean, has halved from the first half of those rounds to the second. It also is if its energy fell in every round while its error grew twice running.
- It's also progressing if its present rate would reach the tolerance in the rounds that both budgets still allow, unless its energy turned at least twice by more than 1% of `jump_size`. With smaller steps, it has to leave a round for the check.
- An error that hasn't fallen from the first half to the second is never in time, however near it is to the tolerance or to a smaller step's aim. One that's still falling, if only by its last bits, may be.
- Otherwise it's oscillating if its energy turned at least twice, or rose in the last round while its error grew, in that round or from the first half to the second.
- Otherwise it has stalled.
- A change of up to 16 rounding errors (about 4e-15 of the energy) is no rise, fall or turn, however small `jump_size` is. That also goes for the swing that keeps a calculation from being too slow.

**Remedies**
- A neighbor's answer that has been replaced counts as a new start.
- When a point needs a start, the largest untried step comes first, and for each step, the starts are tried in the order left neighbor, right neighbor, fresh guess.
- Oscillation and a breakdown get the next smaller step from the same start.
- A stall at a full step gets an untried start if there is one, and any other stall gets the next smaller step. A start that was left early gets its smaller steps later.
- The next smaller step goes on from where the calculation is, as `smaller_steps`, unless it has broken down or is worse off. Then it's a `restart` from the same start, even in a second approach.
- The aid is switched off before the error is down to f/4 of the tolerance, for steps of fraction f, if the error is within the tolerance and is stuck there, is too slow to reach that aim in time, or has only one round left.
- If the check with the aid off misses the tolerance, the calculation goes on with full steps, and is judged as usual.

**The order of the work**
- Points are taken in order, so if the scan's budget is too small, the last ones get no rounds.
- A point that was given up on is tried again when it gets a new neighbor, or a neighbor gets a new answer, or it has a remedy left and a larger budget gives it rounds.
- Before the sweep, the search for work begins one point before the last one worked on, goes up the chain, and then starts again from point 0.
- Second approaches begin only when every point has an answer or has been given up on.
- An answer that replaces a higher one is offered to the next point along, jump or no jump. A failed point that it rescues on the way passes it on in turn.
- In the sweep, after each verdict other than `working`, the next order is for the highest-numbered point that's owed something and has rounds left. So the sweep turns back to a neighbor when an answer is replaced, and to a point that had run out of rounds when the point budget is raised.

**Jumps**
- The curve jumps between two neighbors if their energies differ by more than `jump_size` beyond what any slope between those on either side would give. At an end of the curve, the range runs from the slope before last to the slope that twice the curve's bend there would give. Of three points on their own, each slope is compared with the other, and two points are compared with a level line.
- A coarse grid may show a false jump, and so may numbers that overflow. That costs a second approach and stays reported.

**The sweep**
- A start isn't owed if the point has converged from it, or has had every step size from it, at any time in the scan.
- A failed point is owed each new answer beside it, and once it's rescued it's swept like any other.
- An accepted point's work begins with `second_approach`, even from a fresh guess, and goes on like any second approach. When a remedy calls for another start, it's one that the sweep owes.

**Refusals and reasons**
- If several things are wrong with a scan's setup, it's refused for the first of the tolerance, `jump_size`, a budget, the patience and a position. A report for the wrong round is refused as that, whatever its error is.
- A failed point blames its own budget if it used all of that. Otherwise it blames the scan's budget if it had a remedy left, or if its last one was still working when the scan's rounds ran out. Only otherwise is it `too_slow` or `no_remedy_left`.
