# Reviews

## 2027-01-08, at b784e80

One small bug, in reading a list that was written by hand. None in what's visible, the order of bearings, names, saving or leaving out roofs.

### Bug: an unquoted 8,167 is imported as 8 m if the row ends in a blank cell

On a new sample, import this with `i`. Its source is left blank.

    local,visitor,latitude,longitude,height,source
    ,Dhaulagiri,28.695,83.4875,8,167,

- **Right answer:** refuse row 2, which has seven cells under a header of six. It's the very slip that NOTES.md's rule on extra cells is there to catch, though that rule speaks only of an extra value. With `atlas` as its source, the same row is refused for having too many cells.
- **What it did:** said "Imported: 0 added, 1 moved, 0 unchanged, 0 off the map.", and saved Dhaulagiri at 8 m. The terrace's board then has 5 summits, and no Dhaulagiri.
- Likewise, `Dhampus Peak,,6,012,28.8,83.6167,` under `Visitor,Local,Height,Latitude,Longitude,Source` is skipped as off the map.

A spreadsheet adds the quotes itself, so its lists aren't affected.

### For the owner to decide

Each of these was tried, and breaks no written rule.

- With Roofs at `no`, the sample's Gurja Himal is painted with no name, and the message doesn't say so. This is the open question in NOTES.md.
- Turning the view counts as a change, so it ends redo, though the help lists it under LOOK. Place a peak and press `u`, `.` and `U`: "There's nothing to redo.", and the peak is gone.
- A new title is kept even if no board is written, as after `n` to replacing a file, or with `a/b` as the file name. The message for that name is hard to follow, too.
- A row `धौलागिरी,Dhaulagiri I,28.695,83.4875,8167` adds a second Dhaulagiri to the sample, though the local names match. So does `Dhaulagiri` with a zero-width space after it.
- Some damaged lists are still good CSV, and go in with no warning. One that's cut short in its last height puts Dhaulagiri at 81 m. A height of `6.500` is 6.5 m. Bare ditto marks (`"`) in the source column of two rows running swallow the second row.
- Already accepted: a 40 km ridge with only two points can let a summit be labeled that a point in its middle would hide, by 11 m in my case.

### What I tried

All of it was on the built program, in a terminal.

- README.md's examples, and exports with `yes`, `no` and a bad answer, declined and replaced, with odd titles and file names.
- 1,800 generated maps, with views from 10° to 360° and across north, and about 6,900 more close pairs and triples. The labels, their order and the crowding warning matched separate geometry, and every board that README.md promises is clear was clear. `no` changed only the picture, and never the map's file.
- 28 lists, with quotes, other encodings and line endings, a doubled file and ones cut short. The map itself, a folder and a device were refused as lists. Importing and exporting 1,000 rows took 0.2 s, and 5,000 took 4 s.
- Two copies on one map, signals and a closed terminal just after a change, maps reached through links, a missing folder, and maps that were cut short or doubled. No work was lost.
- 300 random sessions of 150 actions, with extreme places, odd scripts and resizing. None panicked or hung, and each map opened again.

I checked boards by their coordinates, and didn't see one rendered or printed.
