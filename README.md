# Estimates judged by their plans

An HTTP service that scores sealed row count estimates by the true cost of the join orders that they
would have chosen. SPEC.md is the brief, and NOTES.md has the rules.
