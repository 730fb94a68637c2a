# Notes

## Open questions
- **Does a peak hide what's behind it when no ridge is drawn from it?** The spec names only ridges and roofs. Here it does, with sides that fall at 45°, since a board shouldn't name a summit that's straight behind a bigger mountain.
- **Is a summit visible if the line of sight just touches a crest?** Here it's hidden, since none of it shows.
- **What if a summit has only one name?** Both are required, so it has to be typed twice.

## Rules that must always hold
1. A summit that's behind a ridge or a roof is never labeled as visible, on the screen or on the signboard.
2. A summit in the view that nothing hides is always labeled, and for a hidden one I can see what's really in the way.
3. Peaks come from left to right in exact order of compass bearing, even when the view spans north.
4. Both names stay with their own summit, whatever I move, edit or remove.
5. A ridge that I drew to a peak stays on that peak.
6. My map is never lost, or written over by someone else's.
