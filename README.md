# anneal
Simulated annealing over any state and moves, which can pause anywhere and never returns something worse than its start.
