# Notes

## Open questions
None.

## Rules that must always hold
1. A point is accepted only after it meets the original tolerance with temporary aids switched off.
2. At one point, the same remedy is never tried twice from the same starting answer, whether or not the start is loaded again.
3. The rounds granted never exceed the budget for a point, or the budget for the whole scan.
4. A restart only asks for an answer that I have: the one that's now saved for the nearest successful shape on that side.
5. An accepted answer is never lost, and is only replaced by one of lower energy.
6. While there are rounds to pay for it, no failed point is left with a neighbor's answer untried, and no jump is left without an approach from the other side.
7. `smaller_steps` is never ordered to go on from a round that's worse off than the first round since its start was loaded. `carry_on` may be.
8. A point never fails as `no_remedy_left` if one of its calculations was too slow, as defined below.
9. Given the same reports, turning the sweep on never loses an answer or leaves a higher one.
10. With the sweep on, the scan doesn't end while a point is owed a start and both budgets allow it a round.
11. Two points are only `agreed` if each has converged, with aids off, from the other's present answer to within 1% of `jump_size` of its own.
12. A change of the budgets never alters the waiting order or a saved answer.
13. A refused change of the budgets changes nothing, not even one of the two.
14. Setting the budgets to what they already are changes no later order.

## Other rules
**Judging a calculation**
- It's judged on its last `patience` rounds, counted afresh after each remedy and each check. Until it has had that many, it's progressing.
- It's progressing if its error, as a geometric mean, has halved from the first half of those rounds to the second. It also is if its energy fell in every round while its error grew twice running.
- It's also progressing if its present rate would reach the tolerance in the rounds that both budgets still allow, unless its energy turned at least twice by more than 1% of `jump_size`. With smaller steps, it has to leave a round for the check. An error that hasn't fallen from the first half to the second is never in time, however near it is to the tolerance or to a smaller step's aim.
- Otherwise it's oscillating if its energy turned at least twice, or rose in the last round while its error grew, in that round or from the first half to the second. A change of up to 16 rounding errors (about 4e-15 of the energy) doesn't count.
- Otherwise it has stalled.

**Being too slow**
- A calculation is too slow if it's called stalled or oscillating while each of the `patience` rounds that it was judged on, apart from the first, had a smaller error than the one before. The exception is one whose energy turned at least twice in those rounds, by more than 1% of `jump_size` and more than 16 rounding errors.
- It's also too slow if a budget stopped it in a round that was called progressing, or settled with its check still to come, however few rounds it had.
- Being too slow changes no trend and no order.

**Remedies**
- A remedy is a step size (1, 1/2, 1/4, 1/8 or 1/16) from a starting answer. A neighbor's answer that has been replaced counts as a new starting answer.
- Starts are tried in the order left neighbor, right neighbor, fresh guess. A neighbor is the nearest accepted point on that side, however far away.
- Oscillation and a breakdown get the next smaller step.
- A stall at a full step gets an untried start if there is one, and any other stall gets the next smaller step. A start that was left early gets its smaller steps later.
- The next smaller step goes on from where the calculation is, as `smaller_steps`, unless it has broken down or is worse off. Then it's a `restart` from the same start, even in a second approach.
- A calculation is worse off if its latest round has a larger error than the first round since its start was last loaded, and an energy that's higher by more than 1% of `jump_size`. A change of step or a check with the aid off sets no new first round.
- Steps of fraction f aim for f/4 of the tolerance before the aid is switched off. It's switched off sooner if the error is within the tolerance and is stuck there, is too slow to reach that aim in time, or has only one round left.
- If the check with the aid off misses the tolerance, the calculation goes on with full steps, and is judged as usual.
- A point that was given up on is tried again when it gets a new neighbor, or a neighbor gets a new answer, or it has a remedy left and a larger budget gives it rounds.

**Jumps**
- The curve jumps between two neighbors if their energies differ by more than `jump_size` beyond what any slope between those on either side would give. At an end of the curve, the range runs from the slope before last to the slope that twice the curve's bend there would give. Of three points on their own, each slope is compared with the other, and two points are compared with a level line.
- A coarse grid may show a false jump, and so may numbers that overflow. That costs a second approach and stays reported.
- Second approaches begin only when every point has an answer or has been given up on. Each side of a jump is approached from the other, unless it has already converged from that answer.
- A new answer replaces the old one only if it's lower by more than 1% of `jump_size`. It's then offered to the next point along, jump or no jump. A failed point that it rescues on the way passes it on in turn.

**The sweep**
- With `sweep_back` on, the sweep begins where the scan would otherwise have ended. A point without an answer stays `pending` until it's over.
- In the sweep, an accepted point is owed an approach from the answer that's now saved for each neighbor, jump or no jump. The first and the last accepted points are also owed a fresh guess. A failed point is owed each new answer beside it, and once it's rescued it's swept like any other.
- A start isn't owed if the point has converged from it, or has had every step size from it, at any time in the scan.
- When the sweep begins, and after each verdict other than `working`, the next order is for the highest-numbered point that's owed something and has rounds left. So the sweep turns back to a neighbor when an answer is replaced, and to a point that had run out of rounds when the point budget is raised.
- At a point, the largest untried step comes first, and then the usual order of starts. An accepted point's work begins with `second_approach`, even from a fresh guess, and goes on like any second approach. When a remedy calls for another start, it's one that the sweep owes.

**Comparing a point with the next accepted one**
- A round only counts if one of the two converged in it, with aids off and within the tolerance, from the answer that's now saved for the other. Its energy is compared with the one that's now saved for the point where it ran.
- The pair is `two_solutions` if either such round was higher by more than 1% of `jump_size`. Otherwise it's `agreed` if both points have such a round, and `unchecked` if they don't.
- There's no result for a point that doesn't exist, has no answer, or is the last that has one.

**Budgets**
- A round counts when it's ordered. A point's budget covers all of its attempts, rescues and second approaches, and nothing is held back for the later ones or for the sweep.
- Both budgets can be replaced while an order is waiting. They're totals from the beginning of the scan. That order's report and all that follows go by the new ones, and so does judging whether a calculation will converge in time.
- A change is refused if the scan is over, otherwise if either budget is negative, and otherwise if the scan or any point has already been granted more rounds than its new budget. The waiting order counts.
- A point that gets rounds again waits its turn. Before the sweep, the search for work begins one point before the last one worked on, goes up the chain, and then starts again from point 0.
- Such a point gets the remedies that it hasn't had. The calculation that was cut off isn't resumed or repeated, so a point that was cut off in its last remedy has nothing left until there's a new start.
- A failed point's reason goes by the budgets that the scan ends with. It's its own budget if it used all of that. Otherwise it's the scan's budget if it had a remedy left, or if its last one was still working when the scan's rounds ran out.
- Otherwise it's `too_slow` if any of its calculations, at any time, was too slow. If none was, it's `no_remedy_left`.
- Points are taken in order, so if the scan's budget is too small, the last ones get no rounds.
