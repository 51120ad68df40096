# Notes

## Open questions
- **May the package correct drift by itself?** A running cost that has drifted upward can hide a new best. Only the full cost function could show that, and the spec says that other steps pay only for the move. So the package never calls it on a timer or at a reheat, and a user whose deltas are rough has to call `resync`. The package's own sum drifts too, even with exact deltas. With penalties 1e13 or more times the smallest change, up to half of our trial runs answered with a state that was a little worse than one they had been in. The alternatives are one full cost at the end of each cooling, or a compensated sum.
- **What does "a new best is confirmed" cost when it's a false alarm?** We take a step that looks like a new best to be one that may call the full cost function, whether or not it turns out to be one. Rounding alone can raise one each time that a run returns to its best. That was 9 of 10 million steps on a timetable with fractional costs, but 5% of them on a problem with two states. The alternative is to ignore gains that are as small as rounding, which would lose some real ones.
- **May a reheat be hotter than the first cooling?** It never is. So a run that starts in a shallow dip is calibrated to that dip, and may never cross the hills around it: a ring of costs 2, 2.001, 5, 0, 5, 2.001 stays at 2. Its user has to give the temperatures. The alternative is to calibrate again after a reheat that found nothing.
- **Should changes of under 4e-15 of the cost be annealed when there are larger ones too?** They're taken to be rounding, so they don't set the cold end, even if they're exact. A fixed cost of 4e15 on a timetable with whole-number costs made its answers about a fifth worse. The alternative is a setting for that threshold.
- **Should a checkpoint prove that it's intact, and whose it is?** It's taken to come from the same problem and from storage that can be trusted. A running cost that has been changed upward hides new bests until a `resync`, and a state that has been changed can make the user's own functions panic. The alternative is a checksum, and an id that the user gives the problem.

## Rules that must always hold
1. The answer is never worse than my starting state, by my full cost function, however wrong my deltas are.
2. The cost that's reported for the answer is what my full cost function says, and running longer never makes it worse.
3. Advancing a run in pieces gives exactly what one call of the same total length would, wherever I pause.
4. A run that I copy, or save and load, carries on exactly as the original would.
5. A step that doesn't look like a new best never calls my full cost function, and never copies my state. No step asks for more than one move, or for its delta more than once.
6. A run always gets to cool down before it's reheated, and one that has stalled is reheated.

## Other rules
- A state that only ties with the best doesn't replace it.
- A false alarm corrects the running cost, and doesn't count as progress toward putting off a reheat.
- Calibration ignores forbidden moves, and changes of at most 16 epsilons (about 4e-15) of the cost, which it takes to be rounding. Once it has ignored `Calibration.patience` worse moves of that size, with no sample or improvement among them, it measures every change. A run whose moves are all forbidden or change nothing stays in the calibrating phase.
- A move that would overflow the running cost is forbidden if it goes upward, and is a fault if it goes downward.
- A reheat never starts below the cold end.
- After a fault, every `advance` and `resync` fails the same way and changes nothing, even in a resumed run. The step that met the fault is counted.
- A checkpoint isn't read if its temperature is outside 0 to its cooling's hot end, or isn't 0 after the cooling; if that cooling is hotter than the first, or its factor is outside 0 to 1; if its range isn't the one that was given; if it has a mean of no samples; or if it counts more accepted moves, samples, ignored moves, reheats or cooling steps than its steps allow, or more ignored moves than its patience; or if it has counted 2^56 steps and hasn't ended. A number that's changed within those limits isn't noticed.
- A checkpoint keeps its run's settings. `resume` confirms only the saved answer's cost, so it can't notice another problem that gives that state the same cost.
