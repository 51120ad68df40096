# Notes

## Open questions
None.

## Rules that must always hold
1. The answer is never worse than my starting state, by the full cost function that the run has now, however wrong my deltas are. That holds while it's refining too. If a checkpoint has its start, the run that resumes from it reports that start's real cost, and its answer is no worse, whatever problem I resume it with.
2. The cost that's reported for the answer is what that function says, also after a change of problem. Running longer never makes it worse, and only a change can.
3. A run carries on exactly the same, wherever I pause it, copy it, or save and load it. So advancing it in pieces gives exactly what one call of the same total length would. That holds while it gets out of a dip or warms up, and if it's told to refine, or is changed, at the same step.
4. A step that doesn't look like a new best never calls my full cost function, and never copies my state, except that a refining run copies its answer once to go back to it. No step asks for more than one move, or for its delta more than once. Getting out of a dip, or warming up, calls none of my functions beyond what its steps and changes call.
5. A run always gets to cool down before it's reheated, and one that has stalled is reheated.
6. A run whose temperatures are calibrated, and that stalls within README.md's margins of its last stall, is reheated hotter, up to its ceiling, unless the rule for dips is off or it's refining, which has its own rule. A change of problem only widens those margins. A large problem's stalls in one dip can fall outside them.
7. A run whose temperatures I gave is never hotter than I said, even while it's refining.
8. Every reheat of a refining run starts from its answer, with the running cost at the answer's cost, however wrong my deltas are. Going back to the answer calls none of my functions and uses no random number, and isn't an accepted move or a new best.
9. A change isn't a step, and calls only the full cost function. One that's refused, or comes after a fault, changes nothing.

## Other rules
- A false alarm corrects the running cost, and doesn't count as progress toward putting off a reheat.
- Calibration ignores forbidden moves, and changes of at most 16 epsilons of the cost. A sample or an improvement restarts the count toward `Calibration.patience`, and once that has run out, it measures every change. A run whose moves are all forbidden or change nothing stays in the calibrating phase.
- A change of at most 16 epsilons of the largest one so far doesn't lower the cold end. As a sample, it counts toward the end of calibration as one of the mean size, but sets neither end. A move that shows the smallest sample to be rounding stands in for all the samples before it. The largest change is kept through a change of problem, and leaves out any that was rounding at its own cost.
- A run's temperatures count as coming from rounding once its calibration has run out of patience, even if some of its samples were real, or once it stalls with a hot end that was made for a move that's rounding beside the largest. A checkpoint from before that was recorded also counts if its hot end was made for a move that's rounding at the cost where it next stalls.
- A run that's told to refine while it's calibrating goes back to its answer then, and not again as calibration ends. What it gains while calibrating doesn't count as a gain of its first cooling.
- A refining run's stall is judged by its running cost before it goes back. A best that `resync` finds counts as a gain of the latest cooling.
- A change's shift is measured from the running cost, so drift that it corrects counts too. The answer's part is how far the old answer's cost moved, even if that answer is then replaced.
- The step that meets a fault is counted. If that step completes a stall, the run is still reheated, so a refining one ends at its answer. Every later `advance`, `resync`, `refine` and `change_problem` gives that same fault, even in a resumed run.
- A checkpoint isn't read if its temperature is outside 0 to its cooling's hot end, or isn't 0 after the cooling; if that cooling is hotter than the run's hot end, unless the run escalates and it's within the ceiling; if its factor is outside 0 to 1; if its range isn't the one that was given; if its shift is negative or isn't finite; if it has a mean of no samples; if it counts more accepted moves, samples, ignored moves, reheats or cooling steps than its steps allow, or more ignored moves than its patience; or if it has counted 2^56 steps and hasn't ended. A number that's changed within those limits isn't noticed.
