# Bowling Pin Machine

A simulated pinsetter, for a trainee mechanic who needs to see what happens behind a bowling lane.
