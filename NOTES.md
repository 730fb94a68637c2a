# Notes

## Open questions
None.

## Rules that must always hold
1. A summit that's behind a ridge or a roof is never labeled as visible, on the screen or on the signboard.
2. A summit in the view that nothing hides is always labeled, and for a hidden one I can see what's really in the way.
3. Peaks come from left to right in exact order of compass bearing, even when the view spans north.
4. A peak always has a name. It keeps its own names, and the ridges that I drew to it, whatever else I move, remove or import, unless I edit them. An import never removes a peak.
5. My map is never lost, or written over by someone else's.
6. Leaving the roofs out of a board never changes my map. On a board that's exported with no warning, each name leads to its own summit's dot and touches no other.
7. An import happens whole or not at all, and importing the same file again changes nothing. No peak is added or moved by a row that has more cells than its header.
8. The same latitude and longitude is the same place on the map, typed or imported, from any viewpoint, until I change the anchor.
9. Alt with a key never closes a form, drops a line or a move, quits, or changes my map.
10. Whether land has snow depends on its height above sea level, and never on how far away it is.

## Other rules
SPEC.md and README.md give the rest.

### The map
- Places are in meters east and north of the map's origin, to the centimeter, out to 500 km. Heights are from -500 to 9,000 m. North is the map's, with no allowance for a magnetic compass.
- There's no ground but what's drawn, so walking the viewpoint keeps its height until it's raised or lowered.
- A ridge is joined to a peak, or to another line, where they have exactly the same spot. One that's being drawn joins the selected peak or corner in the cursor's cell, or else a peak or ridge's corner at the cursor's exact place, and the cursor moves to that spot.
- A place that's given by bearing and distance is rounded to the centimeter. So two that are typed with one bearing can come in either order, and one that's typed on the view's edge can be just outside it.
- The anchor can't be on a pole. It's saved and can be undone, and it stays put when its viewpoint is walked or removed. A latitude and longitude is placed at its great-circle distance and starting bearing from the anchor, on a sphere of radius 6,371 km, to the nearest centimeter.

### What's seen
- Each viewpoint has its own direction and width of view, from 10° to 360°. Both edges count as in view. A peak right at the viewpoint has no bearing, and is only on the map.
- A guest's eyes are 1.6 m above the viewpoint's ground. Far things sink with the Earth's curve, less the usual seventh for refraction.
- A summit is hidden if the line of sight just touches a crest. A peak's sides fall at 45°, and hide what's behind them even with no ridge drawn from it.
- A roof runs straight from point to point, as a ridge does, and both are solid all the way down. One that's right over the viewpoint hides everything, and one that's right over a summit hides it.

### The skyline and the signboard
- The skyline's heights are scaled to fit its summits. The signboard stretches them by at most two.
- A peak or a ridge that rises above 5,300 m is rock, with snow above a ragged line that's within 200 m of that height. Lower ones have neither. It's for looks alone, and a cap that's narrower than one of the terminal's columns can be missed there.
- On the terminal's skyline, a summit has all its names or, if there's no room, only a pin. Names never sit right over or under another summit's pin, unless they're the selected summit's and have no other place. The list has them all.
- A selected summit that's hidden is marked × where it would be, unless a pin is in that cell. The word "hidden" is left out if it would be next to a pin.
- The signboard grows wider to hold every name in full, and taller if leaders from far aside would run together. Leaders to summits on nearly one bearing come down side by side, swerve round each other's dots, and each turns in to its own. At an edge of the view they can go out into the board's margin.

### Keys and forms
- In a form, Enter goes on to the next blank field, even a name that can stay blank, and finishes when there's none.
- `G` works wherever `g` does. `a` and `i` don't work while a line is being drawn or something is being moved.
- Two Escs that arrive together are Alt-Esc, and do nothing. Two that arrive one after the other are each Esc.
- Undo lasts for one run.

### Names and numbers
- A summit with a blank name, or with two that are exactly the same, has one name, which `e` opens in Local name. A name that has only invisible characters counts as blank, though a file that has one still opens. A name that was saved with a zero-width space keeps it, and is matched with it, until its form is next accepted. A file's name loses the marks at its ends as other names do, but a number or a list's header doesn't.
- Numbers can be typed in any script's digits. A comma can only set off thousands.
- A height of +4 is measured from a viewpoint's own ground when that viewpoint is edited. In every other form, it's measured from the ground of the viewpoint that I'm looking from. In a list, it's 4 m above sea level.
- A latitude beyond 90°, a longitude beyond 180°, minutes or seconds of 60 or more, the other field's letter, and a minus with a letter are refused. `28.695°`, `28°41.7'`, `28 41 42` and small letters are read too, but `28 41` and `28,41` aren't. The screen shows south and west with a minus.

### Imports and exports
- An import reads any ordinary file, named by its full path or from the working folder, with no expanding of `~`. It counts a peak as moved even if only its height changes, and it clears the selection.
- A list's row is empty if its five columns are, and a short row's missing cells are blank. Empty rows can come before the header, or be longer than it, but one with a value beyond the header's last cell is bad. A row that's off the map must still have a good name and height, but can share its name with another row.
- The export form's Roofs takes `yes`, `no`, `y` or `n`, in any case and with any spaces around it, and refuses anything else, or a blank. With `no`, the scale is the same, a ridge is painted whatever it's called, and the message ends "and no roofs", even if the map has none. Either way, a new title is saved, and can be undone. The warning about a crowded board has a row of its own, under the message, until the next key, and names one pair even if more clash.

### The map's file
- A new map's file is created at its first change. A file that can't be read is left alone, and the program exits with 1. If it has two peaks on one spot, the message names them.
- If the map can't be saved, or someone else has changed its file, the screen says so at the next save. At exit it's kept in unsaved-NUMBER.json, or printed if that fails too, and the exit code is 1. So is a map whose file was changed or removed after its last save, unless this run only looked at it.
- A line or a move that isn't finished isn't saved, so Ctrl-C or a closed terminal drops it.
