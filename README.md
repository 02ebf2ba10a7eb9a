# paulis

Groups quantum measurement terms that can share a run, and divides a budget of runs among the groups.
