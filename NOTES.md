# Notes

## Open questions
- **Is the lower energy always the better answer?** When a second approach finds another answer, the lower one is kept. A lab that wants to follow one excited state along the scan would need another rule.
- **Is a smaller step the only temporary aid?** The spec names no other, so the library orders no other. If the C program has aids of its own, such as a level shift, it has to switch them off whenever the step is `full`.
- **Is one tolerance enough?** It applies to the reported error. A program that also wants the energy to stop changing has to fold that into the error that it reports.

## Rules that must always hold
1. A point is accepted only after it meets the original tolerance with temporary aids switched off.
2. At one point, the same remedy is never tried twice from the same starting answer.
3. The rounds granted never exceed the budget for a point, or the budget for the whole scan.
4. A restart only asks for an answer that I have: the one that's now saved for the nearest successful shape on that side.
5. An accepted answer is never lost, and is only replaced by one of lower energy.
6. While there are rounds to pay for it, no failed point is left with a neighbor's answer untried, and no jump is left without an approach from the other side.
