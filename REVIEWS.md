# Reviews

Both bugs of 2027-01-08 are fixed, and so are Alt in a form, `+4` and unseen marks in names. The owner chose to leave the rest of that day's findings as they are.

## 2027-01-08, at b784e80

One small bug, in reading a list that was written by hand. None in what's visible, the order of bearings, names, saving or leaving out roofs.

### Bug: an unquoted 8,167 is imported as 8 m if the row ends in a blank cell

On a new sample, import this with `i`. Its source is left blank.

    local,visitor,latitude,longitude,height,source
    ,Dhaulagiri,28.695,83.4875,8,167,

- **Right answer:** refuse row 2, which has seven cells under a header of six. It's the very slip that NOTES.md's rule on extra cells is there to catch, though that rule speaks only of an extra value. With `atlas` as its source, the same row is refused for having too many cells.
- **What it did:** said "Imported: 0 added, 1 moved, 0 unchanged, 0 off the map.", and saved Dhaulagiri at 8 m. The terrace's board then has 5 summits, and no Dhaulagiri.
- Likewise, `Dhampus Peak,,6,012,28.8,83.6167,` under `Visitor,Local,Height,Latitude,Longitude,Source` is skipped as off the map.

A spreadsheet adds the quotes itself, so its lists aren't affected.

### For the owner to decide

Each of these was tried, and breaks no written rule.

- With Roofs at `no`, the sample's Gurja Himal is painted with no name, and the message doesn't say so. This is the open question in NOTES.md.
- Turning the view counts as a change, so it ends redo, though the help lists it under LOOK. Place a peak and press `u`, `.` and `U`: "There's nothing to redo.", and the peak is gone.
- A new title is kept even if no board is written, as after `n` to replacing a file, or with `a/b` as the file name. The message for that name is hard to follow, too.
- A row `धौलागिरी,Dhaulagiri I,28.695,83.4875,8167` adds a second Dhaulagiri to the sample, though the local names match. So does `Dhaulagiri` with a zero-width space after it.
- Some damaged lists are still good CSV, and go in with no warning. One that's cut short in its last height puts Dhaulagiri at 81 m. A height of `6.500` is 6.5 m. Bare ditto marks (`"`) in the source column of two rows running swallow the second row.
- Already accepted: a 40 km ridge with only two points can let a summit be labeled that a point in its middle would hide, by 11 m in my case.

### What I tried

All of it was on the built program, in a terminal.

- README.md's examples, and exports with `yes`, `no` and a bad answer, declined and replaced, with odd titles and file names.
- 1,800 generated maps, with views from 10° to 360° and across north, and about 6,900 more close pairs and triples. The labels, their order and the crowding warning matched separate geometry, and every board that README.md promises is clear was clear. `no` changed only the picture, and never the map's file.
- 28 lists, with quotes, other encodings and line endings, a doubled file and ones cut short. The map itself, a folder and a device were refused as lists. Importing and exporting 1,000 rows took 0.2 s, and 5,000 took 4 s.
- Two copies on one map, signals and a closed terminal just after a change, maps reached through links, a missing folder, and maps that were cut short or doubled. No work was lost.
- 300 random sessions of 150 actions, with extreme places, odd scripts and resizing. None panicked or hung, and each map opened again.

I checked boards by their coordinates, and didn't see one rendered or printed.

## 2027-01-08, a second look, at db2993c

One more small bug, in the picture. The bug above, with an unquoted 8,167, is still there.

### Bug: a far snow peak is painted as a green hill

Start with `--empty`, and put the terrace at 2,175 m. Anchor it with `a` at 27.715, 85.521, which is Nagarkot. Import this, press `>`, and export.

    local,visitor,latitude,longitude,height
    ,Dhaulagiri,28.695,83.4875,8167
    ,Dorje Lakpa,28.174,85.779,6966

- **Right answer:** both have snow on top. NOTES.md says that snow is drawn above about 5,300 m, and Dhaulagiri rises nearly 2,900 m above that.
- **What it did:** Dorje Lakpa has snow, but Dhaulagiri has none. It's all in the gray-green of a far hill (`#60828a` and `#6c9092`), on the board and in the terminal. A guest who sees a white peak finds a green one on the board.
- Lower peaks lose their snow nearer by. From that terrace, 6,993 m has snow at 150 km and none at 160 km. 6,000 m has none at 110 km, and 5,700 m has none at 80 km.

The summits are still named. The sample's peaks are near enough to keep their snow.

### For the owner to decide

Each of these was tried, and breaks no written rule.

- Alt with a key closes a form, and the key then acts on the map. So Alt-Backspace, which erases a word in a shell, drops all that was typed. After `Tab` and `e`, Alt-D removes Gurja Himal, though the screen does say so and offers `u`.
- `+4` is measured from the viewpoint that I'm looking from, even in another viewpoint's form. On the sample, `c`, `Space` and `e` open Hill, at 3,210 m, and a height of `+4` lowers it to 2,878 m.
- A peak beside the viewpoint flattens the whole skyline. From the hill, place Poon Hill at 3,210 m, 2 m due north. It's labeled far below the horizon, and at 80 by 24 the real mountains shrink to about two rows.
- A ridge's point that's on a peak can't be selected. To take a ridge off the wrong peak, I have to remove the ridge or the peak.
- A pasted name with an unseen direction mark (U+200E), as text copied from the web can have, is refused for "control characters".

### What I tried

All of it was on the built program, in a terminal.

- Four boards as pictures: the terrace with and without roofs, the hill at 360°, and nine real peaks from Nagarkot. I drew their shapes with a small script, so the lettering still hasn't been seen in a real font.
- Keys pressed in forms, the help and the question about replacing a file, also in the middle of a line. None but Alt reached the map or dropped the line, and a paste outside a form did nothing.
- 15 odd names, typed and pasted. Nepali with joiners, Tibetan, Chinese, Urdu and XML's own marks reached the map's file and the board unchanged. Every board was well-formed XML.
- 60 random sessions of 30 actions, each undone to its start and redone to its end. The saved map matched exactly both times, and 465 rows of the summit list had the right bearing and the right "off view".
- A change followed at once by a form, or by Ctrl-Z and then `fg` or a closed terminal. Each was saved, and a private map's file stayed private.
- 50 steps of walking and an export took 1.4 s with 1,000 peaks, 11 s with 3,000, and 1.6 s with a ridge of 20,000 points.
