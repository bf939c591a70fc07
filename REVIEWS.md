# Reviews

## 2027-01-09, after `set_budgets` was added
I found no wrong answer, lost answer or panic, and one bug in speed, which only very large scans would notice.

### What I tried
Everything went through the C interface of a release build, from callers that aren't committed.
- A model written from NOTES.md, on 60,000 random scans of 0 to 9 points. They had rising, falling and uneven grids, ties, NaN, budgets from 0 to the largest integer, budgets that changed, refused calls, and the sweep on and off. Every order, trend, verdict, reason, jump and pair matched.
- Hartree-Fock (STO-3G, restricted and unrestricted) on a chain of four hydrogen atoms, in both directions, with and without the sweep. From 1 to 7 bohr in steps of 0.25, the restricted scan loses its last four points with 100 rounds a point, as in the ticket. Raising that to 400 at the first `gave_up` saves all four.
- The gaps that README.md and NOTES.md name, and the time for up to a million points, with and without failures.

### Bug: failed points that have spent their budgets can make a scan take minutes
**Input.** The positions are 0, 1, 2 and so on. The tolerance is 1e-8, `jump_size` is 0.01, the patience is 8, the scan budget is 2^60 and the sweep is off. A round reports an error of 0 and the energy of its start, which is 0 for a fresh guess. The last point always reports -1, so a lower solution is passed back along the chain. These points are the exceptions:
- **A.** With a point budget of 200, the first half of the points always report NaN. In the second half, each point whose number is 1 modulo 4 runs away: in round t since its start was loaded, it reports an error of t, and the start's energy less 0.01 t.
- **B.** With a point budget of 10, each point whose number ends in 5 always reports NaN.

**Right answer.** Seconds. README.md says that the time grows with the square of the number of failed points, and that 16,000 take about 5 s. B with a point budget of 200 does take 4.6 s, with the same 16,000 failures and more rounds.

**What it did.** In A, the time grows with the cube. In both, every point that doesn't fail ends on the lower solution, as it should.

| Input | Points | Failed | Rounds | Time |
|-|-|-|-|-|
| A | 4,000 | 2,500 | 132,999 | 3.5 s |
| A | 8,000 | 5,000 | 265,999 | 27 s |
| A | 16,000 | 10,000 | 531,999 | 211 s |
| B | 40,000 | 4,000 | 111,999 | 12 s |
| B | 160,000 | 16,000 | 447,999 | 197 s |

### For the owner to decide
README.md or NOTES.md allows each of these, but they could hurt a user. The settings are as above, unless they're given.
1. **Should a raise let a calculation run again if the old budget stopped it?** Today the ticket's own plan can fail. Take the restricted chain from 1 to 6.25 bohr in steps of 0.25, with 100 rounds a point. The last point is given up on at 100 rounds, and a raise to 400 is then accepted. But the point gets no more rounds, and fails as `too_slow`. With 400 from the beginning, it's accepted in 291.
   - It can also leave a higher solution. In the unrestricted chain from 7 down to 1 bohr, with the sweep on and the same raise, 2 bohr ends 0.0005 hartree higher than with 400 from the beginning. The only sign is one `unchecked` pair.
2. **Should a point that a budget cut off ever fail as `no_remedy_left`?** Take two points and a point budget of 20, where point 1 converges at once. Point 0 reports an error of 0.1 / 2^t in round t of full steps from a fresh guess, and NaN for any other remedy. It's cut off at 20, and the budget is raised to 400 while point 1 waits. It fails as `no_remedy_left`, which doesn't suggest another run, though with 400 from the beginning it's accepted in 24.
3. **Should a cut below the rounds already granted be refused?** This is NOTES.md's open question, and the ticket has no such refusal. After point 0 has had 30 rounds, a point budget of 20 is refused, and so is a scan budget of 0. A job that cuts its budgets to stop, and doesn't read the result, runs on under the old ones.
4. **Should a jump be able to hide?** Energies of 0, 0, 0, 0, 1, 2, 2, 2 get no second approach and show no jump. Nor does (x - 0.8)^2 from 0 to 1.6 in steps of 0.2, with a drop of 0.08 after its minimum, which is eight times `jump_size`.
5. **Should one attempt be able to spend a point's whole budget?** Of three points, the middle one runs away as in A from its left neighbor, and would converge at once from any other start. It gets `carry_on` until its 200 rounds are spent, and fails with no remedy tried.
6. **Should a slow, uneven calculation be called `no_remedy_left`?** One point reports an error of 0.97^r in round r, 5% less in odd rounds and 5% more in even ones. With a budget of 100, it fails that way after 40 rounds. With 2,000, it's accepted in 605.

## 2027-01-09, a second look at the same code
I found no lost answer or panic, and three small bugs, which few scans would meet. Question 7 is likelier to hurt a chemist than any of them.

### What I tried
Everything went through the C interface of a release build, from callers that aren't committed. The settings are those of the first review's bug, with a scan budget of 2^63 - 1, unless they're given.
- The C side: C++, C99, `-Ofast`, static linking, four threads with a scan each, floating-point traps, flush to zero, rounding upward, and `nurse_TRY` with 811 limits on memory. No order changed, each lack of memory gave a status, and valgrind found nothing.
- Some 200,000 calculations with known answers, each with up to four modes that creep or overshoot, a patience from 4 to 20, and exact or noisy energies. All were accepted, given four times the rounds that the best fixed step needs, and 140 to 300 more.
- 504 Hartree-Fock scans (STO-3G, restricted and unrestricted) of chains of 6, 8 and 10 hydrogen atoms, two rectangles and two rings. I changed the direction, the sweep, the patience and the point budget, one at a time. With the sweep on and 1,000 rounds a point or more, no point failed, and none was over 0.0002 hartree above the lowest that any run found.
- Ties with the tolerance, and the time for large scans in which no point fails.

### Bug: an error that's stuck just above the tolerance is called progressing for ever
**Input.** One point, a tolerance of 1e-6 and a point budget of 1,000. The energy is always 0. The first attempt's full steps all report an error of `pow(0.1, 6)`, which is 1.0000000000000004e-6. Smaller steps, and the check after them, report 0.

**Right answer.** By NOTES.md it has stalled in round 8, since its error isn't falling at all. It should then get half steps, and be accepted in round 10. That's what happens with an error of 1.0000001e-6.

**What it did.** All 1,000 rounds were `progressing`, no remedy was ordered, and it failed as `point_budget_spent`. The next number above a tolerance of 1e-5, 1e-7, 1e-9 or 1e-10 does the same, and so does `3 * 1e-8` against 3e-8, but not the one above 1e-8. So it takes a caller that rounds its errors, or very bad luck.

### Bug: stalls make a large scan take minutes, though no point fails
**Input.** The point budget is 200, and the energy is always 0. A full step reports an error of 0.001, unless it's `aids_off`. Every other round reports 0. So each point stalls, and is solved by half steps.

**Right answer.** Seconds, as README.md only warns of failed points. If the energy of those full steps goes 0, 1, 0, 1, so that they oscillate, a million points take 0.9 s for 10 million rounds.

**What it did.** Every point was accepted, in 18 rounds each, but 100,000 points took 4.6 s, 400,000 took 58 s, and a million took 366 s.

### Bug: cutting the point budget to its lowest and raising it again makes a sweep slow
**Input.** There are 100,000 points, the sweep is on, and every round reports an energy and an error of 0. Before each report, the point budget is set to 3 in an odd round, and to 2 in an even one.

**Right answer.** README.md says that such a sweep takes under 5 s, "even with new budgets in every round". With 4 and 3 in place of 3 and 2, it takes 0.05 s.

**What it did.** The same number of rounds, 200,000, took 149 s. With 25,000 points it took 9.7 s. Every point was accepted.

### For the owner to decide
These go on from the six above, which are still open.

7. **Should a jump that's `agreed` be put down to a coarse grid?** README.md says that it probably is, but it can be the only sign of a wrong answer next to it. Take the unrestricted chain of eight hydrogen atoms from 1 to 6 bohr in steps of 0.25, with 1,000 rounds a point and the sweep off.
   - From 1.5 to 2.75 bohr, the energies end as -4.143025, -4.198356, -4.138199, -4.071962, -3.983000 and -3.905790. The scan falls to a lower solution at 2.25, and the answer at 2 is 0.016 hartree too high, which is more than `jump_size`.
   - No jump is shown between 2 and 2.25, even with a `jump_size` of 0.001. One is shown between 2.25 and 2.5, and that pair is `agreed`. With the sweep on, 2 bohr is mended to -4.154520, and that jump is gone.
8. **Should noise in the energy turn `too_slow` into `no_remedy_left`?** One point has a budget of 200. Its error begins at 1e-5, and each round takes off 2% times the step's fraction. If its energy is always -76, it fails as `too_slow`. If that's 1e-12 higher in odd rounds, it's called oscillating, and fails as `no_remedy_left` after 40 rounds, though with a budget of 400 it's accepted in 343. NOTES.md allows this. But the error fell evenly in every round, the noise is far below the 1% of `jump_size` that the header asks for, and neither README.md nor the header names the case.
