# Stubborn Calculation Nurse
This is a library for C programs that calculate a molecule's energy at many slightly different shapes. Each shape is solved by refining a guess again and again, and that may swing to and fro, get stuck, or settle on the wrong solution. The library watches those calculations for you, and says what to try when one goes badly.

Your program does all of the mathematics, and tells the library the energy and the remaining error after each refinement. The library replies that it should carry on, take smaller steps, start again or give up. Where the finished curve of energies jumps, it has the shapes on each side solved again from one another, and keeps the lower answers.

## The words used here
- A **scan** is the whole job, and a **point** is one of its shapes. Each point has a position, such as a bond's length, and the points are numbered from 0.
- A **round** is one refinement at one point. The library gives you an **order** for each round, and you **report** how it went.
- An **answer** is the thing that you refine, such as a density matrix. You store the answers, and the library never sees them.
- A **start** is the answer that a calculation begins from. It's either your own fresh guess, or the answer that you saved for a neighbor. A point's **neighbors** are the nearest accepted points on each side, however far away those are.
- The **step** is how much of a round's proposed change you apply. It's all of it (`full`), or 1/2, 1/4, 1/8 or 1/16.
- An **aid** is anything temporary that helps a calculation to settle, such as a step that's less than full. An answer that was found with an aid has to pass a **check**, which is one more round without it.
- A point has **converged** when a round with no aid has a finite energy, and an error within your tolerance. That round is **accepted**, and you save its answer, unless the point already has one that's as good.
- A **remedy** is one step size from one start. A point that won't converge gets one remedy after another, and the rounds that it runs under each are one **attempt**, or calculation. A point that was given up on can still be **rescued** by a neighbor's new answer.
- A **jump** is a change in energy between two neighbors that the slopes beside it can't account for. It often means that one of them is on the wrong solution. A **second approach** solves an accepted point again from another start, to look for a lower answer.
- The **budgets** are the most rounds that one point may have, and the most that the whole scan may have. A round counts as soon as it's ordered.

## Running a scan
Make a scan from your positions and settings. Then ask for an order, run that one round, report it, and ask again until there are no more orders.

In this example, an answer is just one number, and the calculation seeks the square root of each position. Save it as example.c, in the folder that has this file.
```c
#include <math.h>
#include <stdio.h>
#include "nurse.h"

int main(void) {
  double shapes[] = {2.0, 2.5, 3.0, 3.5}, saved[4], answer = 0;
  nurse_Settings settings = {
      .tolerance = 1e-8, .jump_size = 0.01, .point_budget = 200, .scan_budget = 1000, .patience = 8,
      .sweep_back = true};
  nurse_ScanOrBadSetup made = nurse_Scan_new((nurse_F64Slice){shapes, 4}, &settings);
  if (made.kind != nurse_ScanOrBadSetup_ok) return 1;
  nurse_Scan *scan = &made.ok;

  for (nurse_OrderOrNone next; (next = nurse_Scan_order(scan)).is_some;) {
    nurse_Order order = next.value;
    if (nurse_Action_loads_start(order.action))
      answer = order.start.kind == nurse_Start_neighbor ? saved[order.start.neighbor.point] : 1.0;

    // One round of your mathematics. This one seeks a square root, and oscillates unless it's helped.
    double change = shapes[order.point] / answer - answer;
    answer += nurse_Step_fraction(order.step) * change;

    nurse_ReplyOrBadReport reply = nurse_Scan_report(scan, order.round, -answer, fabs(change));
    if (reply.kind != nurse_ReplyOrBadReport_ok) return 1;
    if (reply.ok.verdict == nurse_Verdict_accepted) saved[order.point] = answer;
  }

  for (int point = 0; point < 4; point++) {
    nurse_Status status = nurse_Scan_outcome(scan, point).value.status;
    if (status.kind == nurse_Status_accepted) printf("%d: %.6f\n", point, status.accepted.energy);
    else printf("%d: no answer\n", point);
    if (nurse_Scan_jumps_after(scan, point)) puts("The curve still jumps here.");

    nurse_AgreementOrNone pair = nurse_Scan_agreement_after(scan, point);
    if (pair.is_some && pair.value == nurse_Agreement_two_solutions) puts("Two solutions meet here.");
    if (pair.is_some && pair.value == nurse_Agreement_unchecked) puts("This pair is unchecked.");
  }
  nurse_drop_Scan(scan);
}
```
These commands build the library, and then build and run the example. They need Stet and a C compiler.
```sh
stet release nurse.stet --lib c -o dist/c
cc -O2 -iquote dist/c example.c dist/c/libnurse.a -pthread -lm -o dist/example
dist/example
```
It prints each point's energy, which here is minus the square root.
```text
0: -1.414214
1: -1.581139
2: -1.732051
3: -1.870829
```
For a fuller caller, put hosts/c/demo.c in place of example.c. It scans a toy molecule that oscillates at short bonds and has two solutions at long ones, and prints each remedy and then the curve. The header, dist/c/nurse.h, documents every call.

### The settings
| Setting | What it means |
|-|-|
| `tolerance` | A point converges when its error is at most this. |
| `jump_size` | The curve jumps where a change in energy is off by more than this. A difference of up to 1% of it is taken for noise, so keep that 1% above the noise in your energies. |
| `point_budget` | One point may have this many rounds, over all of its remedies and second approaches. |
| `scan_budget` | The whole scan may have this many rounds. |
| `patience` | A calculation is watched for this many rounds before it's judged. It has to be at least 4, and 8 suits most. |
| `sweep_back` | If this is true, the scan ends by going back over every point, as "Sweeping back" explains. |

### Orders and replies
An order names a point, a start, a step and one of these actions.

| Action | What you do |
|-|-|
| `begin` | Load the start, for the point's first round. |
| `restart` | Load the start, since a remedy has failed. |
| `second_approach` | Load the start, to look for a lower answer than the point has. |
| `carry_on` | Go on from the last round. |
| `smaller_steps` | Go on from the last round, with a smaller step. |
| `aids_off` | Go on from the last round with a full step. This is the check. |

The reply to your report has a **trend**, which says how the calculation is going: `progressing`, `oscillating`, `stalled`, `settled` or `broken`. NOTES.md says how that's judged, and in what order the remedies come. The reply also has a **verdict**, which says what the round means for its point.

| Verdict | What it means |
|-|-|
| `working` | The next order is for the same point. |
| `accepted` | Save this round's answer, in place of any earlier one. |
| `no_better` | A second approach found nothing lower, so the saved answer stands. |
| `gave_up` | The point has no answer, unless a new start or a larger budget brings it back. |

A point without an answer is `pending` until the scan is over. Then it has failed, and its outcome gives a reason. That's `point_budget_spent` or `scan_budget_spent` if it ran out of rounds, and `too_slow` or `no_remedy_left` if it has had every remedy.

### What your program has to do
- **Save one answer for each point,** and only when the verdict is `accepted`. A second approach that ends in `no_better` mustn't overwrite it.
- **A `full` step means no aids at all.** Switch off any of your own too, since the library can't see what you really ran.
- **Report the error of the whole proposed change,** before it's scaled by the step.
- **Report NaN** if a round breaks down.
- **Look at the end for failed points and remaining jumps.** With the sweep off, any remaining jump is a reason to run again with it on. A second approach is paid for from the same budgets, so leave room in them.
- **Run the scan again with larger budgets if a point fails as `too_slow`.** It has had every remedy, but one of its calculations was called stalled or oscillating while its error was still falling in every round, with no clear swing in its energy. Or one was still `progressing`, or waiting for its check, when a budget cut it off, and you then raised that budget. That's a hint and no promise, since an error can also level off. A slow calculation whose error falls unevenly can still end as `no_remedy_left`.
- **Use a scan from one thread at a time, and drop it once.** Running out of memory aborts the process, unless you use the header's `nurse_TRY`, and even then the scan is lost.

## Sweeping back
A smooth curve can be wrong, if the scan stays on its first solution after another has become the lower one. With `.sweep_back = true`, as in the example, a scan that would have ended goes back from its last point to its first. Each point is approached from both of its neighbors' answers, and the first and the last accepted points from a fresh guess too, unless that's been done already. A lower answer is kept and passed on. Your loop needs no change.

**The sweep can double the rounds, or more.** The same budgets pay for it and nothing is held back, so raise both. It's off if you leave it out of the settings' initializer. If you fill the settings in field by field, set it too.

`nurse_Scan_agreement_after(scan, point)` compares an accepted point with the next accepted one. You can ask at any time, with the sweep on or off. There's no result if the point doesn't exist, has no answer, or is the last that has one.

| Result | What it means |
|-|-|
| `two_solutions` | One of them converged from the other's present answer on an energy that's higher than its own by more than 1% of `jump_size`. |
| `agreed` | Each converged from the other's present answer to within 1% of `jump_size` of its own. That doesn't clear a jump between them, since the wrong answer may be one pair away. |
| `unchecked` | Neither of those is known. An approach wasn't ordered, didn't converge or ran out of rounds. With the sweep off, most pairs stay so. |

## Changing the budgets
`nurse_Scan_set_budgets(scan, point_budget, scan_budget)` gives a running scan new budgets, higher or lower. They're totals from the beginning of the scan, and not extra rounds. The waiting order stays as it is, and its report and all that follows go by the new budgets.
```c
// Call this when a point is given up on. It returns false if the change is refused.
bool allow_more_rounds(nurse_Scan *scan) {
  nurse_NothingOrBadBudgets set = nurse_Scan_set_budgets(scan, 400, 4000);
  return set.kind == nurse_NothingOrBadBudgets_ok;
}

// Call this when time is short, with the point budget that you last gave. It makes the waiting
// round the last.
bool wind_up(nurse_Scan *scan, int64_t point_budget) {
  int64_t so_far = nurse_Scan_rounds_granted(scan);
  return nurse_Scan_set_budgets(scan, point_budget, so_far).kind == nurse_NothingOrBadBudgets_ok;
}
```
**A scan that's over stays over, so raise a budget before you report the last round.** The report that gives up on a point may be the one that ends the scan.

A refused change changes nothing, and its `failed` field has the first of these reasons that applies.

| Reason | What it means |
|-|-|
| `scan_over` | No order is waiting. |
| `negative` | One of the budgets is negative. |
| `below_rounds_granted` | The scan, or some point, has already been granted more rounds than its new budget. The waiting order counts. `nurse_Scan_rounds_granted` and each outcome's `rounds` say how low you can go. |

A point that had run out of rounds, and now has some, is taken up again in its turn, in the sweep too. It gets the remedies that it hasn't had. **A calculation that was cut off, or called stalled under the old budgets, isn't run again,** since no remedy is tried twice. To let one go on, raise the budget before you report the round that would stop it.

## Limits
- **A jump can hide in a bend.** Any slope between those on each side counts as smooth, so `jump_size` isn't the most that can go unseen. Near the minimum of a ten-atom hydrogen chain, in steps of 0.2 bohr, a drop of 0.08 hartree does. Use a finer grid where the curve bends sharply. Two equal jumps in a row aren't seen either.
- **A jump may be shown one pair away from the wrong answer.** So with the sweep off, any remaining jump is a reason to run again with it on, even if its pair is `agreed`. An unrestricted chain of eight hydrogen atoms, in steps of 0.25 bohr, ends 0.016 hartree too high at 2 bohr. The only sign is an `agreed` jump between 2.25 and 2.5, and the sweep mends it.
- **A smooth curve isn't always the lowest one.** If a scan stays on a higher solution from end to end, there's no jump to find. The sweep helps, but a lower solution that no start leads to is still missed, so `agreed` doesn't prove that a curve is the lowest.
- **One attempt may spend all of a point's budget,** and leave nothing for a rescue, a second approach or the sweep. A slow one can, and so can one that runs away with its energy falling and its error growing.
- **A very long stretch of failed points makes a scan slow.** The time grows with the square of their number, whether or not they've spent their budgets. 16,000 in a row take about 0.1 s in all, and 100,000 about 3 s.
- **The lower energy is always the better answer,** so a scan can't be made to follow an excited state.
- **A smaller step is the only aid that's ordered.** Any other, such as a level shift, is up to your program, and has to be off whenever the step is `full`.
- **There's one tolerance,** and it's for the error that you report. If the energy has to stop changing too, fold that into the error.

## What's proved
Stet's compiler proves the following for every scan, whatever energies and errors you report. "Clearly" higher or lower means by more than 1% of `jump_size`.

**You can trust an accepted answer.**
- A point is only accepted for a round that was ordered with a full step, and had a finite energy and an error within the tolerance that you first gave. If the point has no answer yet, such a round is always accepted.
- An accepted answer is never lost. A later round replaces it if, and only if, that round converges on a clearly lower energy.
- You're never asked for a start that you don't have. It's always a fresh guess, or the answer that's now saved for a neighbor.
- After `working`, the next order is for the same point, and `gave_up` is only said of a point with no answer. `no_better` leaves a point with its answer, but doesn't confirm it, since the second approach may not have converged.

**The scan keeps to its budgets.**
- No point gets more rounds than its present budget, and nor does the scan. The rounds that the library counts are exactly the orders that you were given.
- New budgets are refused for just the reasons in their table. Otherwise both take effect, and everything here goes by them.
- New budgets never alter the waiting order or a saved answer, and setting the budgets to what they already are changes nothing at all.

**A calculation is treated as its trend says.**
- A calculation that's called `progressing` is left to carry on while it has rounds, and no other is.
- A round is called `broken` if, and only if, its energy or error isn't a finite number. Nothing goes on from such a round.
- A point never gets the same remedy twice, whether or not the start is loaded again. A check doesn't count as a remedy.
- `smaller_steps` really has a smaller step than the round before, at the same point and from the same start.
- Smaller steps never go on from a round that's worse off. That's one with a larger error and a clearly higher energy than the first round since its start was loaded. While a point is `working`, the start that it's on is only loaded again after such a round or a breakdown, and always as a `restart`.
- A check only follows a smaller step, and never while the error is outside the tolerance. With steps of fraction f, it comes at the latest when the error is down to f/4 of the tolerance, if the energy is finite and a round is left.

**The scan doesn't give up early.** It goes on while any point is owed a remedy and both budgets allow that point a round, even if the point had run out before you raised its budget.
- A point without an answer is owed every step size, from a fresh guess and from each neighbor's answer.
- A point beside a jump is owed the answer from the other side, with every step size until one converges.
- With the sweep on, every point is owed each neighbor's present answer in the same way, and the first and the last accepted points are owed a fresh guess. The sweep never passes over a higher-numbered point that's owed something and has rounds left. The rules above hold in the sweep too, so it never loses an answer or raises one.

**A failed point's reason is true.**
- A point only fails once the scan is over. If it blames a budget, that budget is really spent, as it stands at the end.
- Both `too_slow` and `no_remedy_left` mean that every remedy was tried. It's `too_slow` if one of these ever happened at that point, and `no_remedy_left` if none did:
  - A calculation was called `stalled`, though its error had fallen all through the last `patience` rounds.
  - One was called `oscillating`, though its error had fallen in that way and its energy had no clear swing. A clear swing is two turns of over 1% of `jump_size`, and finding one is only tested.
  - A budget stopped one that was `progressing`, or that had `settled` with its check still to come.

**Jumps and pairs are reported as they're defined.**
- Each pair of neighbors gets the result that the table under "Sweeping back" gives. There's one for every accepted point but the last, and for no other.
- The library finds exactly the jumps that jump.stet defines. That definition is separate from the code, but has the same formula, so three things are proved of it as well. They hold for numbers of ordinary size, and jump.stet gives the ranges.
  - If a curve is level apart from one rise or drop, that's a jump exactly when it's over `jump_size`, even at an end or across failed points.
  - Away from the ends, a change is a jump if it's over `jump_size` beyond what the steeper slope beside it would give, with 0.1% allowed for rounding.
  - Away from the ends, a slope that's between those on each side is never a jump.

**A mistake in a call does no harm.**
- A scan is refused if, and only if, its settings or positions break the rules in the header. After that they never change, apart from the budgets that you set.
- A report is only refused if it's for the wrong round or has a negative error. A refused report changes nothing, and nor does a refused change of the budgets.
- No call panics or loops for ever, given values of the header's types and enough memory.

### Where the proofs stop
**A remedy counts as tried, and is no longer owed, once it has been ordered for one round.** That's so even if a budget then cut it off, or it was a smaller step that went on from where a larger one left off. So the proofs don't promise that a point had a fair chance, or that it can't be solved. Whether a calculation is rightly called oscillating or stalled is only tested.

The proofs are about the Stet source. They stop at the orders and the reports, so they can't tell whether your program ran the step that was ordered, or saved the right answer. The header from `stet release` lists the exported calls' claims as proved, and test/hosts.sh checks that. One from `stet build` calls them all unproved, since that command runs no proofs.

The only checks at run time are on what you pass in: the settings, the positions, each report, new budgets, and that an enum's value is one of the header's.

## What's only tested
- **Whether a calculation is rightly called progressing, oscillating or stalled,** by the rounds that the latest budgets leave, is only tested. So is switching an aid off early because the error is stuck. Examples come at each limit from both sides, and tests/trends.tests runs generated calculations that converge steadily, swing out, get trapped or stick just above their goal.
- **The order of the remedies, and passing a lower answer along the curve,** are checked by tests/audit.tests. It runs generated scans and keeps its own books, with fixed budgets and with ones that change. tests/two_solutions.tests checks that a lower solution is followed to its end.
- **Which reason a failed point gives when several are true** is tested by examples.
- **The sweep changes no order before it begins, and orders nothing that isn't owed.** To test that, the audit gives the same reports to a scan with the sweep and one without, and compares their orders and their final answers.
- **Whether the allowance for bending at the ends of a curve is sensible** is tested by examples. A plain model, which the audit also uses, checks where the jumps are.
- **The C interface** is tested by test/hosts.sh, which runs hosts/c/tests.c, the demo and the first example above. The toy molecule's curve is compared with a plain search on some 540 grids, and on one of 100,000 points, each with the sweep off and on. The two functions above that change the budgets are only compiled.
- **Speed** is tested by hosts/c/large.c. A sweep of 100,000 easy points has to take under 5 s, even with new budgets in every round, and so do 24 drawn scans of that size with up to 16,000 points that stall or fail.

The only real chemistry so far has been trials by hand, with small Hartree-Fock programs for chains of hydrogen atoms.

To run the proofs and all of the tests, use `stet prove --thorough` and `stet test --thorough --scripts`.
