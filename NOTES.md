# Notes

## Open questions
- **May the package correct drift by itself?** A running cost that has drifted upward can hide a new best. Only the full cost function could show that, and the spec says that other steps pay only for the move. So the package never calls it on a timer or at a reheat, and a user whose deltas are rough has to ask for a correction.
- **What does "a new best is confirmed" cost when it's a false alarm?** We take a step that looks like a new best to be one that may call the full cost function, whether or not it turns out to be one.

## Rules that must always hold
1. The answer is never worse than my starting state, by my full cost function, however wrong my deltas are.
2. The cost that's reported for the answer is what my full cost function says, and running longer never makes it worse.
3. Advancing a run in pieces gives exactly what one call of the same total length would, wherever I pause.
4. A run that I copy, or save and load, carries on exactly as the original would.
5. A step that doesn't look like a new best never calls my full cost function, and never copies my state.
6. A run always gets to cool down before it's reheated, and one that has stalled is reheated.
