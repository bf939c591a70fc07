# Reviews

## 2027-01-09, after `set_budgets` was added
I found no wrong answer, lost answer or panic, and one bug in speed, which only very large scans would notice.

### What I tried
Everything went through the C interface of a release build, from callers that aren't committed.
- A model written from NOTES.md, on 60,000 random scans of 0 to 9 points. They had rising, falling and uneven grids, ties, NaN, budgets from 0 to the largest integer, budgets that changed, refused calls, and the sweep on and off. Every order, trend, verdict, reason, jump and pair matched.
- Hartree-Fock (STO-3G, restricted and unrestricted) on a chain of four hydrogen atoms, in both directions, with and without the sweep. From 1 to 7 bohr in steps of 0.25, the restricted scan loses its last four points with 100 rounds a point, as in the ticket. Raising that to 400 at the first `gave_up` saves all four.
- The gaps that README.md and NOTES.md name, and the time for up to a million points, with and without failures.

### Bug: failed points that have spent their budgets can make a scan take minutes
**Input.** The positions are 0, 1, 2 and so on. The tolerance is 1e-8, `jump_size` is 0.01, the patience is 8, the scan budget is 2^60 and the sweep is off. A round reports an error of 0 and the energy of its start, which is 0 for a fresh guess. The last point always reports -1, so a lower solution is passed back along the chain. These points are the exceptions:
- **A.** With a point budget of 200, the first half of the points always report NaN. In the second half, each point whose number is 1 modulo 4 runs away: in round t since its start was loaded, it reports an error of t, and the start's energy less 0.01 t.
- **B.** With a point budget of 10, each point whose number ends in 5 always reports NaN.

**Right answer.** Seconds. README.md says that the time grows with the square of the number of failed points, and that 16,000 take about 5 s. B with a point budget of 200 does take 4.6 s, with the same 16,000 failures and more rounds.

**What it did.** In A, the time grows with the cube. In both, every point that doesn't fail ends on the lower solution, as it should.

| Input | Points | Failed | Rounds | Time |
|-|-|-|-|-|
| A | 4,000 | 2,500 | 132,999 | 3.5 s |
| A | 8,000 | 5,000 | 265,999 | 27 s |
| A | 16,000 | 10,000 | 531,999 | 211 s |
| B | 40,000 | 4,000 | 111,999 | 12 s |
| B | 160,000 | 16,000 | 447,999 | 197 s |

### For the owner to decide
README.md or NOTES.md allows each of these, but they could hurt a user. The settings are as above, unless they're given.
1. **Should a raise let a calculation run again if the old budget stopped it?** Today the ticket's own plan can fail. Take the restricted chain from 1 to 6.25 bohr in steps of 0.25, with 100 rounds a point. The last point is given up on at 100 rounds, and a raise to 400 is then accepted. But the point gets no more rounds, and fails as `too_slow`. With 400 from the beginning, it's accepted in 291.
   - It can also leave a higher solution. In the unrestricted chain from 7 down to 1 bohr, with the sweep on and the same raise, 2 bohr ends 0.0005 hartree higher than with 400 from the beginning. The only sign is one `unchecked` pair.
2. **Should a point that a budget cut off ever fail as `no_remedy_left`?** Take two points and a point budget of 20, where point 1 converges at once. Point 0 reports an error of 0.1 / 2^t in round t of full steps from a fresh guess, and NaN for any other remedy. It's cut off at 20, and the budget is raised to 400 while point 1 waits. It fails as `no_remedy_left`, which doesn't suggest another run, though with 400 from the beginning it's accepted in 24.
3. **Should a cut below the rounds already granted be refused?** This is NOTES.md's open question, and the ticket has no such refusal. After point 0 has had 30 rounds, a point budget of 20 is refused, and so is a scan budget of 0. A job that cuts its budgets to stop, and doesn't read the result, runs on under the old ones.
4. **Should a jump be able to hide?** Energies of 0, 0, 0, 0, 1, 2, 2, 2 get no second approach and show no jump. Nor does (x - 0.8)^2 from 0 to 1.6 in steps of 0.2, with a drop of 0.08 after its minimum, which is eight times `jump_size`.
5. **Should one attempt be able to spend a point's whole budget?** Of three points, the middle one runs away as in A from its left neighbor, and would converge at once from any other start. It gets `carry_on` until its 200 rounds are spent, and fails with no remedy tried.
6. **Should a slow, uneven calculation be called `no_remedy_left`?** One point reports an error of 0.97^r in round r, 5% less in odd rounds and 5% more in even ones. With a budget of 100, it fails that way after 40 rounds. With 2,000, it's accepted in 605.
