# Stubborn Calculation Nurse
A library for C programs that calculate a molecule's energy along a chain of shapes. Your program does the mathematics, and reports each round's energy and remaining error. The library recognizes progress, oscillation and stalling, and says whether to carry on, take smaller steps, go back to its start, restart from a neighbor's answer or give up. Where the finished curve jumps, it orders a second approach from the other side, and keeps the lower answer. It can also sweep back along the whole curve, and say where two solutions meet. You can change its budgets while a scan runs.

## Building it
This builds the library and runs the demo, which scans a toy molecule that oscillates at short bonds and has two solutions at long ones. It sweeps back, and marks each pair of points that isn't `agreed`.
```sh
stet release nurse.stet --lib c -o dist/c
cc -O2 -iquote dist/c hosts/c/demo.c dist/c/libnurse.a -pthread -lm -o dist/demo
dist/demo
```
dist/c/nurse.h documents every call. hosts/c/demo.c is a full caller, and hosts/c/tests.c and large.c have the C tests.

## Using it
Ask for an order, run that one round, report it, and ask again. Here an answer is one number. Yours might be a density matrix, which the library never sees.
```c
#include <math.h>
#include <stdio.h>
#include "nurse.h"

int main(void) {
  double shapes[] = {2.0, 2.5, 3.0, 3.5}, saved[4], answer = 0;
  nurse_Settings settings = {
      .tolerance = 1e-8, .jump_size = 0.01, .point_budget = 200, .scan_budget = 1000, .patience = 8,
      .sweep_back = true};
  nurse_ScanOrBadSetup made = nurse_Scan_new((nurse_F64Slice){shapes, 4}, &settings);
  if (made.kind != nurse_ScanOrBadSetup_ok) return 1;
  nurse_Scan *scan = &made.ok;

  for (nurse_OrderOrNone next; (next = nurse_Scan_order(scan)).is_some;) {
    nurse_Order order = next.value;
    if (nurse_Action_loads_start(order.action))
      answer = order.start.kind == nurse_Start_neighbor ? saved[order.start.neighbor.point] : 1.0;

    // One round of your mathematics. This one seeks a square root, and oscillates unless it's helped.
    double change = shapes[order.point] / answer - answer;
    answer += nurse_Step_fraction(order.step) * change;

    nurse_ReplyOrBadReport reply = nurse_Scan_report(scan, order.round, -answer, fabs(change));
    if (reply.kind != nurse_ReplyOrBadReport_ok) return 1;
    if (reply.ok.verdict == nurse_Verdict_accepted) saved[order.point] = answer;
  }

  for (int point = 0; point < 4; point++) {
    nurse_Status status = nurse_Scan_outcome(scan, point).value.status;
    if (status.kind == nurse_Status_accepted) printf("%d: %.6f\n", point, status.accepted.energy);
    else printf("%d: no answer\n", point);
    if (nurse_Scan_jumps_after(scan, point)) puts("The curve still jumps here.");

    nurse_AgreementOrNone pair = nurse_Scan_agreement_after(scan, point);
    if (pair.is_some && pair.value == nurse_Agreement_two_solutions) puts("Two solutions meet here.");
    if (pair.is_some && pair.value == nurse_Agreement_unchecked) puts("This pair is unchecked.");
  }
  nurse_drop_Scan(scan);
}
```
- **Save one answer for each point,** and only when the verdict is `accepted`. A second approach that ends in `no_better` mustn't overwrite it.
- **A `full` step means no aids at all.** Switch off any of your own too, since the library can't see what you really ran.
- **Report the error of the whole proposed change,** before it's scaled by the step.
- **Report NaN** if a round breaks down.
- **Look at the end for failed points and remaining jumps.** With the sweep off, any remaining jump is a reason to run again with it on. A second approach is paid for from the same budgets, so leave room in them.
- **Run the scan again with larger budgets if a point fails as `too_slow`.** It has had every remedy, but one of its calculations was called stalled or oscillating while its error was still falling in every round, with no clear swing in its energy. Or one was still `progressing`, or waiting for its check, when a budget cut it off, and you then raised that budget. That's a hint and no promise, since an error can also level off. A slow calculation whose error falls unevenly can still end as `no_remedy_left`.
- Use a scan from one thread at a time, and drop it once. Running out of memory aborts the process, unless you use the header's `nurse_TRY`, and even then the scan is lost.

NOTES.md says how calculations are judged, and in what order the remedies come.

## Sweeping back
A smooth curve can be wrong, if the scan follows its first solution past a crossing. With `.sweep_back = true`, as above, a scan that would have ended goes back from its last point to its first. Each point is approached from both of its neighbors' answers, and the first and the last accepted points from a fresh guess too, unless that's been done already. A lower answer is kept and passed on. Your loop needs no change.

**The sweep can double the rounds, or more.** The same budgets pay for it and nothing is held back, so raise both. It's off if you leave it out of the settings' initializer. If you fill the settings in field by field, set it too.

`nurse_Scan_agreement_after(scan, point)` compares an accepted point with the next accepted one. You can ask at any time, with the sweep on or off. There's no result if the point doesn't exist, has no answer, or is the last that has one.

| Result | What it means |
|-|-|
| `two_solutions` | One of them converged from the other's present answer on an energy that's higher than its own by more than 1% of `jump_size`. |
| `agreed` | Each converged from the other's present answer to within 1% of `jump_size` of its own. That doesn't clear a jump between them, since the wrong answer may be one pair away. |
| `unchecked` | Neither of those is known. An approach wasn't ordered, didn't converge or ran out of rounds. With the sweep off, most pairs stay so. |

## Changing the budgets
`nurse_Scan_set_budgets(scan, point_budget, scan_budget)` gives a running scan new budgets, higher or lower. They're totals from the beginning of the scan, and not extra rounds. The waiting order stays as it is, and its report and all that follows go by the new budgets.
```c
// Call this when a point is given up on. It returns false if the change is refused.
bool allow_more_rounds(nurse_Scan *scan) {
  nurse_NothingOrBadBudgets set = nurse_Scan_set_budgets(scan, 400, 4000);
  return set.kind == nurse_NothingOrBadBudgets_ok;
}

// Call this when time is short, with the point budget that you last gave. It makes the waiting
// round the last.
bool wind_up(nurse_Scan *scan, int64_t point_budget) {
  int64_t so_far = nurse_Scan_rounds_granted(scan);
  return nurse_Scan_set_budgets(scan, point_budget, so_far).kind == nurse_NothingOrBadBudgets_ok;
}
```
**A scan that's over stays over, so raise a budget before you report the last round.** The report that gives up on a point may be the one that ends the scan.

A refused change changes nothing, and its `failed` field has the first of these reasons that applies.

| Reason | What it means |
|-|-|
| `scan_over` | No order is waiting. |
| `negative` | One of the budgets is negative. |
| `below_rounds_granted` | The scan, or some point, has already been granted more rounds than its new budget. The waiting order counts. `nurse_Scan_rounds_granted` and each outcome's `rounds` say how low you can go. |

A point that had run out of rounds, and now has some, is taken up again in its turn, in the sweep too. It gets the remedies that it hasn't had. **A calculation that was cut off, or called stalled under the old budgets, isn't run again,** since no remedy is tried twice. To let one go on, raise the budget before you report the round that would stop it.

## Limits
- **A jump can hide in a bend.** Any slope between those on each side counts as smooth, so `jump_size` isn't the most that can go unseen. Near the minimum of a ten-atom hydrogen chain, in steps of 0.2 bohr, a drop of 0.08 hartree does. Use a finer grid where the curve bends sharply. Two equal jumps in a row aren't seen either.
- **A jump may be shown one pair away from the wrong answer.** So with the sweep off, any remaining jump is a reason to run again with it on, even if its pair is `agreed`. An unrestricted chain of eight hydrogen atoms, in steps of 0.25 bohr, ends 0.016 hartree too high at 2 bohr. The only sign is an `agreed` jump between 2.25 and 2.5, and the sweep mends it.
- **A smooth curve isn't always the lowest one.** If a scan stays on a higher solution from end to end, there's no jump to find. The sweep helps, but a lower solution that no start leads to is still missed, so `agreed` doesn't prove that a curve is the lowest.
- **One attempt may spend all of a point's budget,** and leave nothing for a rescue, a second approach or the sweep. A slow one can, and so can one that runs away with its energy falling and its error growing.
- **A very long stretch of failed points makes a scan slow.** The time grows with the square of their number, whether or not they've spent their budgets. 16,000 in a row take about 0.1 s in all, and 100,000 about 3 s.
- **The lower energy is always the better answer,** so a scan can't be made to follow an excited state.
- **A smaller step is the only aid that's ordered.** Any other, such as a level shift, is up to your program, and has to be off whenever the step is `full`.
- **There's one tolerance,** and it's for the error that you report. If the energy has to stop changing too, fold that into the error.

## What's proved
For any readings that you report:
- **Setup.** A scan is refused exactly when its settings or positions break the rules in the header. After that, they never change, apart from the budgets that you set.
- **Acceptance.** A point is accepted only for a round that was ordered with a full step, and that reported a finite energy and an error within the tolerance you first gave. Such a round is always accepted if the point has no answer yet.
- **Aids.** A smaller step of fraction f is followed by a check with the aid off once the energy is finite and the error is down to f/4 of the tolerance, if a round is left. No check is ordered while the error is outside the tolerance.
- **Trends.** A calculation carries on unchanged exactly when it's called `progressing` and has a round left. It's called `broken` exactly when its energy or error isn't finite, and no round goes on from there. A check only follows a smaller step.
- **Remedies.** At one point, no step size is ordered as a remedy twice from the same starting answer, whether or not that's loaded again. Going back to a full step to check an answer isn't a remedy. `smaller_steps` always has a smaller step than the round before, at the same point and from the same start.
- **Going back.** A round is worse off if, against the first round since its start was loaded, its error is larger and its energy is higher by more than 1% of `jump_size`. `smaller_steps` never goes on from such a round. While a point is `working`, the start that it's on is only loaded again after such a round or a breakdown, and always as a `restart`.
- **Budgets.** The rounds granted never exceed the present budget for a point or for the scan. `rounds_granted` and an outcome's `rounds` count exactly the orders that you were given.
- **New budgets.** A change is refused exactly as the table above says, and then it changes nothing. Otherwise both budgets become the ones that you gave, and everything in this list goes by them. A change never alters the waiting order or a saved answer. Setting the budgets to what they are changes nothing at all.
- **Starts.** Every start is a fresh guess, or the answer that's now saved for the nearest accepted point on one side.
- **Answers.** An accepted answer is never lost. It's replaced exactly when a round that could be accepted is lower by more than 1% of `jump_size`.
- **Stubbornness.** The scan doesn't end while both budgets allow a point another round and it's owed a remedy. That includes a point that had run out of rounds before you raised its budget.
  - A point without an answer is owed every step size, from a fresh guess and from each neighbor's answer.
  - A point beside a jump is owed the answer from the other side, with every step size until one converges.
  - With the sweep on, every point is owed each neighbor's present answer in the same way, and the first and the last accepted points are owed a fresh guess.
- **The sweep.** When it takes up a point, no higher-numbered one is owed a remedy and has rounds left. The rules on answers, remedies and budgets hold in the sweep too, so it never loses an answer or raises one.
- **Agreement.** A pair is `two_solutions` exactly when one point has converged, with aids off, from the other's present answer on an energy that's higher than its own by more than 1% of `jump_size`. Otherwise it's `agreed` exactly when each has converged from the other's present answer to within that much of its own, above or below. There's a result for every accepted point but the last, and for no other.
- **Jumps.** The library finds exactly the jumps that jump.stet defines, in code that's separate from the search. That definition has the same formula, so three things are proved of it as well. They hold for numbers of ordinary size, and jump.stet gives the ranges.
  - If a curve is level apart from one step, that step is a jump exactly when it's over `jump_size`, even at an end or across failed points.
  - Away from the ends, a change is a jump if it's over `jump_size` beyond what the steeper slope beside it would give, with 0.1% allowed for rounding.
  - Away from the ends, a slope that's between those on each side is never a jump.
- **Verdicts.** `working` is followed by an order for the same point, and `gave_up` is only said of a point with no answer. `no_better` leaves a point with its answer, but doesn't confirm it, since the second approach may not have converged.
- **Reasons.** A point only fails once the scan is over. If it blames a budget, that budget is really spent, as it stands when the scan ends. Both `no_remedy_left` and `too_slow` mean that every remedy was tried. Of those two, it's `too_slow` exactly when the point was at some time called `stalled` while its error fell through all of the last `patience` rounds, or `oscillating` while it did so with no clear swing in the energy, or had no rounds left after a round that was `progressing`, or `settled` with its check still to come. Finding a clear swing, which is two turns of over 1% of `jump_size`, is only tested.
- **Mistakes.** A report is refused only if it's for the wrong round or has a negative error, and then it changes nothing.
- **Panics.** No call panics or loops for ever, given values of the header's types and enough memory.

**A remedy counts as tried, and is no longer owed, once it has been ordered for one round.** That's so even if a budget then cut it off, or it was a smaller step that went on from where a larger one left off. So stubbornness and the reasons don't promise that a point had a fair chance, or that it can't be solved. Whether a calculation is rightly called oscillating or stalled is only tested.

The proofs are about the Stet source. They stop at the orders and the reports, so they can't tell whether your program ran the step that was ordered, or saved the right answer. The header from `stet release` lists the exported calls' claims as proved, and test/hosts.sh checks that. One from `stet build` calls them all unproved, since that command runs no proofs.

The only checks at run time are on what you pass in: the settings, the positions, each report, new budgets, and that an enum's value is one of the header's.

## What's only tested
- Telling progress from oscillation and stalling, by the rounds that the latest budgets leave, and switching an aid off early because the error is stuck. Examples come at each limit from both sides, and tests/trends.tests runs generated calculations that converge steadily, swing out, get trapped or stick just above their goal.
- The order of the remedies, passing a lower answer along, and which reason is given when several are true. tests/audit.tests checks the first two on generated scans, against its own books, with fixed budgets and with ones that change, and tests/two_solutions.tests checks that a lower solution is followed to its end.
- That a scan gives the same orders with the sweep on as with it off, until the sweep begins, and that the sweep orders nothing that isn't owed. The audit gives the same reports to a scan of each kind, and compares their orders and their final answers.
- That the allowance for bending at the ends of a curve is a sensible one. Examples and a plain model, which the audit also uses, check where the jumps are.
- The C interface, the demo and the first example above. The toy molecule's curve is compared with a plain search on some 540 grids, and on one of 100,000 points, each with the sweep off and on. A sweep of 100,000 easy points has to take under 5 s, even with new budgets in every round, and so do 24 drawn scans of that size with up to 16,000 points that stall or fail. The two functions that change the budgets above are only compiled. The only real chemistry so far has been trials by hand, with small Hartree-Fock programs for chains of hydrogen atoms.
