# Notes

## Open questions
None.

## Rules that must always hold
1. A summit that's behind a ridge or a roof is never labeled as visible, on the screen or on the signboard.
2. A summit in the view that nothing hides is always labeled, and for a hidden one I can see what's really in the way.
3. Peaks come from left to right in exact order of compass bearing, even when the view spans north.
4. A summit never has no name. Two different names both stay with their own summit, whatever I move or remove, unless I edit them.
5. A ridge that I drew to a peak stays on that peak.
6. My map is never lost, or written over by someone else's.
7. On a board that's exported with no warning, each name leads to its own summit's dot and touches no other.
8. An import happens whole or not at all, and importing the same file again changes nothing.
9. An import never renames or removes a peak, or takes a ridge off one.
10. The same latitude and longitude is the same place on the map, typed or imported, from any viewpoint, until I change the anchor.
11. Leaving the roofs out of a board never changes my map.
12. With Roofs at `yes`, the board is exactly what it would be without that choice.
13. No peak is added or moved by a row that has more cells than its header.
14. Alt with a key never closes a form, drops a line or a move, quits, or changes my map.
15. Whether land has snow depends on its height above sea level, and never on how far away it is.

## Other rules
- Places are in meters east and north of the map's origin, to the centimeter, out to 500 km. Heights are from -500 to 9,000 m. North is the map's, with no allowance for a magnetic compass.
- A guest's eyes are 1.6 m above the viewpoint's ground. Far things sink with the Earth's curve, less the usual seventh for refraction.
- There's no ground but what's drawn, so walking the viewpoint keeps its height until it's raised or lowered.
- A peak's own bulk hides what's behind it, even with no ridge drawn from it. Its sides fall at 45°.
- A summit is hidden if the line of sight just touches a crest.
- A ridge or a roof runs straight from point to point, without following the Earth's curve, and is solid all the way down. One that's right over the viewpoint hides everything, and one that's right over a summit hides it.
- A ridge is joined to a peak, or to another line, where they have exactly the same spot. Two peaks can't be put on one spot, and a file that has two there is refused, with their names. Removing a peak leaves its ridges.
- A ridge that's being drawn joins the selected peak or corner in the cursor's cell, or else a peak or ridge's corner at the cursor's exact place. The cursor moves to that spot.
- Of peaks on exactly the same bearing, the nearer comes first. A peak right at the viewpoint has no bearing, and is only on the map.
- A place that's given by bearing and distance is rounded to the centimeter. So two that are typed with one bearing can come in either order, and one that's typed on the view's edge can be just outside it.
- Each viewpoint has its own direction and width of view, from 10° to 360°. Both edges count as in view.
- On the terminal's skyline, a summit has all its names or, if there's no room, only a pin. Names never sit right over or under another summit's pin, unless they're the selected summit's and have no other place. The list has them all.
- A selected summit that's hidden is marked × where it would be, unless a pin is in that cell. The word "hidden" is left out if it would be next to a pin.
- The signboard grows wider to hold every name in full, and taller if leaders from far aside would run together. It doesn't name hidden summits at all. Leaders to summits on nearly one bearing come down side by side, swerve round each other's dots, and each turns in to its own. At an edge of the view they can go out into the board's margin.
- The warning about a crowded board has a row of its own, under the export's message, until the next key. It names one pair, even if more clash.
- The skyline's heights are scaled to fit its summits. The signboard stretches them by at most two.
- A peak or a ridge that rises above 5,300 m is rock, with snow above a ragged line that's within 200 m of that height. Lower ones have neither. It's for looks alone, and a cap that's narrower than one of the terminal's columns can be missed there.
- Either of a peak's names can be left blank, but not both. A summit with a blank name, or with two that are exactly the same, has one name. That's shown once wherever the summit is named, and `e` opens it in Local name.
- In a form, Enter goes on to the next blank field, even a name that can stay blank, and finishes when there's none.
- Two Escs that arrive together are Alt-Esc, and do nothing. Two that arrive one after the other are each Esc.
- A typed name that has only invisible characters counts as blank. A file that has one still opens.
- A file's name loses the marks at its ends as other names do, but a number or a list's header doesn't. A name that was saved with a zero-width space keeps it, and is matched with it, until its form is next accepted.
- A height of +4 is measured from a viewpoint's own ground when that viewpoint is edited. In every other form, it's measured from the ground of the viewpoint that I'm looking from.
- Numbers can be typed in any script's digits. A comma can only set off thousands.
- The anchor ties one place on the map to a latitude and longitude, and can't be on a pole. It's saved and can be undone. It stays put when its viewpoint is walked or removed, and setting it again moves nothing. Empty and older maps have none.
- A latitude and longitude is placed at its great-circle distance and starting bearing from the anchor, on a sphere of radius 6,371 km, to the nearest centimeter.
- A latitude beyond 90°, a longitude beyond 180°, minutes or seconds of 60 or more, the other field's letter, and a minus with a letter are refused. `28.695°`, `28°41.7'`, `28 41 42` and small letters are read too, but `28 41` and `28,41` aren't.
- The screen shows south and west with a minus.
- `G` works wherever `g` does. `a` and `i` don't work while a line is being drawn or something is being moved.
- A list can be any ordinary file, named by its full path or from the working folder. `~` isn't expanded.
- A list's row is empty if its five columns are, and empty rows can come before the header. A short row's missing cells are blank. An empty row can be longer than the header, but is bad if it has a value beyond the header's last cell.
- A row that's off the map must still have a good name and height, but can share its name with another row. A height of +4 in a list is 4 m above sea level.
- A peak counts as moved even if only its height changes. An import clears the selection.
- A signboard is written to the working folder, and replaces a file only after `y`.
- The export form's Roofs takes `yes`, `no`, `y` or `n`, in any case and with any spaces around it. Anything else, or a blank, is refused, and then nothing is written and the title isn't changed.
- With Roofs at `no`, the scale and the suggested file name are the same, and a ridge is painted whatever it's called. The message ends "and no roofs", even if the map has none. A new title is still saved, and can be undone.
- A new map's file is created at its first change. A file that can't be read is left alone, and the program exits with 1.
- If the map can't be saved, or someone else has changed its file, the screen says so at the next save. At exit it's kept in unsaved-NUMBER.json, or printed if that fails too, and the exit code is 1. So is a map whose file was changed or removed after its last save, unless this run only looked at it.
- Undo lasts for one run, and leaves the view on its viewpoint if that's still there.
- A line or a move that isn't finished isn't saved, so Ctrl-C or a closed terminal drops it.
