# Stubborn Calculation Nurse
A library for C programs that calculate a molecule's energy along a chain of shapes. Your program does the mathematics, and reports each round's energy and remaining error. The library recognizes progress, oscillation and stalling, and says whether to carry on, take smaller steps, restart from a neighbor's answer or give up. Where the finished curve jumps, it orders a second approach from the other side, and keeps the lower answer.

## Building it
This builds the library and runs the demo, which scans a toy molecule that oscillates at short bonds and has two solutions at long ones.
```sh
stet release nurse.stet --lib c -o dist/c
cc -O2 -iquote dist/c hosts/c/demo.c dist/c/libnurse.a -pthread -lm -o dist/demo
dist/demo
```
dist/c/nurse.h documents every call. hosts/c/demo.c is a full caller, and hosts/c/tests.c has the C tests.

## Using it
Ask for an order, run that one round, report it, and ask again. Here an answer is one number. Yours might be a density matrix, which the library never sees.
```c
#include <math.h>
#include <stdio.h>
#include "nurse.h"

int main(void) {
  double shapes[] = {2.0, 2.5, 3.0, 3.5}, saved[4], answer = 0;
  nurse_Settings settings = {
      .tolerance = 1e-8, .jump_size = 0.01, .point_budget = 200, .scan_budget = 1000, .patience = 8};
  nurse_ScanOrBadSetup made = nurse_Scan_new((nurse_F64Slice){shapes, 4}, &settings);
  if (made.kind != nurse_ScanOrBadSetup_ok) return 1;
  nurse_Scan *scan = &made.ok;

  for (nurse_OrderOrNone next; (next = nurse_Scan_order(scan)).is_some;) {
    nurse_Order order = next.value;
    if (nurse_Action_loads_start(order.action))
      answer = order.start.kind == nurse_Start_neighbor ? saved[order.start.neighbor.point] : 1.0;

    // One round of your mathematics. This one seeks a square root, and oscillates unless it's helped.
    double change = shapes[order.point] / answer - answer;
    answer += nurse_Step_fraction(order.step) * change;

    nurse_ReplyOrBadReport reply = nurse_Scan_report(scan, order.round, -answer, fabs(change));
    if (reply.kind != nurse_ReplyOrBadReport_ok) return 1;
    if (reply.ok.verdict == nurse_Verdict_accepted) saved[order.point] = answer;
  }

  for (int point = 0; point < 4; point++) {
    nurse_Status status = nurse_Scan_outcome(scan, point).value.status;
    if (status.kind == nurse_Status_accepted) printf("%d: %.6f\n", point, status.accepted.energy);
    else printf("%d: no answer\n", point);
    if (nurse_Scan_jumps_after(scan, point)) puts("The curve still jumps here.");
  }
  nurse_drop_Scan(scan);
}
```
- **Save one answer for each point,** and only when the verdict is `accepted`. A second approach that ends in `no_better` mustn't overwrite it.
- **A `full` step means no aids at all.** Switch off any of your own too, since the library can't see what you really ran.
- **Report NaN** if a round breaks down.
- **Look at the end for failed points and remaining jumps.** A second approach is paid for from the same budgets, so leave room in them.
- Use a scan from one thread at a time, and drop it once. Running out of memory aborts the process, unless you use the header's `nurse_TRY`.

NOTES.md says how calculations are judged, and in what order the remedies come.

## What's proved
For any readings that you report:
- A point is accepted only for a round that was ordered with a full step, and that reported a finite energy and an error within the tolerance you first gave. Such a round is always accepted if the point has no answer yet.
- At one point, no step size is ordered as a remedy twice from the same starting answer. Going back to a full step to check an answer isn't a remedy.
- The rounds granted never exceed the budget for a point or for the scan.
- A restart only names the answer that's now saved for the nearest accepted point on one side.
- An accepted answer is never lost, and is only replaced by one of lower energy.
- The scan doesn't end while both budgets allow a point another round and it has a remedy left. A point without an answer gets every step size from a fresh guess and from each neighbor's answer. A point beside a jump that was found gets the answer from the other side, with every step size until one converges. Finding the jumps is only tested.
- A report is refused only if it's for the wrong round or has a negative error, and then it changes nothing.
- No call panics, given values of the header's types and enough memory.

## What's only tested
Telling progress from oscillation and stalling, the order of the remedies, finding jumps, the reasons given for failed points, the checks on settings, and the C interface and callers. The toy molecule's curve is compared with a plain search on some 540 grids, and on one of 100,000 points. No real chemistry program has been tried.

A smooth curve isn't always the lowest one. If a scan stays on a higher solution from end to end, there's no jump to find.
