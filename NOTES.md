# Notes

## Open questions about the spec
- **Is it the committees or the volunteers that should be equally likely?** The spec gives each valid committee one number, so the committees are. Volunteers' chances can then be very uneven. The program publishes them, and doesn't even them out.
- **Who draws the number?** The spec says that it's drawn in public, so the program has no randomness of its own. It says how to roll a number, and takes the one that was rolled.

## Rules that must always hold
1. A drawn committee fills every seat and meets every quota.
2. Each valid committee has exactly one number, and each number in the published range gives a committee.
3. My published chance is exactly the share of valid committees that I'm on.
4. The chances add up to exactly the number of seats.
5. If the quotas shut me out or guarantee me a seat, I'm named before any committee is.
6. Anyone with the same files, seats and number gets the same committee.
