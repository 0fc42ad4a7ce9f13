# Green Lights for the Bus

Carries a bus's exact arrival-time odds through a corridor of signals and stops, and finds where
holding a green light would save the most.
