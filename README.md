# Lodge Mountain View Board

Guests at a trekking lodge ask every morning which mountain is which. This program makes a signboard that tells them.

You place peaks, ridges and roofs on a map in your terminal, and it draws the skyline that guests really see from the terrace, or from any other viewpoint. A summit that's hidden gets no label, and you can see what's in the way. You then export the view as an SVG file for a sign maker, with each summit's local and visitor names, or its one name.

## From a map to a signboard

Build the program and start it:

    stet build
    tmp/main

It opens lodge.json, or a sample from Ghorepani if there's no such file. The skyline is at the top of the screen, and the map and a list of summits are below it. `?` lists every key. Press these in order on the sample:

| Keys | What happens |
|-|-|
| `Tab`, `b` | This selects Gurja Himal, and shows the kitchen roof that hides it. |
| `w`, `]`, `Esc` | You pick up the viewpoint and lift it a meter, so that Gurja Himal appears, and then put it back. |
| `v` | The view goes up the hill, where all eight summits show. |
| `g`, `0` `Enter`, `30000` `Enter` | The cursor goes 30 km due north. The arrows move it too. |
| `p`, `Seto Chuli` `Enter`, `White Peak` `Enter`, `6500` `Enter` | This places a peak there, 6,500 m high. If a peak has only one name, leave either blank. |
| `r`, `Tab`, `Space`, `Enter`, `White ridge` `Enter` | This draws a ridge to the next peak. `o` draws a roof in the same way. |
| `x`, `Enter` | The program says "Wrote board-hill.svg, with 9 summits." |
| `q` | The program quits. It has been saving the map in lodge.json as you worked. |

Your signboard is board-hill.svg, in the working folder. Open it in a browser to look at it. If you export to a file that's already there, the program asks first, and replaces it only after `y`.

To start a map of your own, name a new file:

    tmp/main ours.json --empty

It first asks how high the terrace is. Then add your peaks, ridges and roofs as above, or import the peaks from a list. Turn the view with `,` and `.`, set its width with `<` and `>`, and export it with `x`.

## Latitude and longitude

`a` asks for the viewpoint's latitude and longitude, and anchors the map there. The sample is already anchored at its terrace, at 28.4, 83.7. On an empty or an older map, press `a` first. Anchoring again moves nothing that's already placed.

`G` then sends the cursor to a latitude and longitude, and the map's bottom border shows the cursor's own. Write `28.695` or `28°41'42"`, with a minus or a final N, S, E or W if you need one.

## Importing a list

Save a list from your spreadsheet as UTF-8 CSV, such as this peaks.csv:

    local,visitor,latitude,longitude,height
    धवलागिरि,Dhaulagiri,28.695,83.4875,"8,167"
    ,Dhampus Peak,28.8,83.6167,6012
    ,K2,35.8825,76.5133,8611

Press `i`, and type `peaks.csv` `Enter`, or the file's path if it's in another folder. On a new sample, that says "Imported: 1 added, 1 moved, 0 unchanged, 1 off the map." One `u` undoes it all.

- The five columns can be in any order or case, and others are ignored. Heights are in meters above sea level.
- A value with a comma needs quotes, so a row with more cells than the header is bad, even if the extra ones are blank. Empty rows are skipped, and short rows are read.
- A row goes by its visitor name, or its local name if that's blank. It belongs to the peak with exactly that as either name, or else to one on exactly its spot, height included. That peak takes the row's place and height, and keeps its names and ridges.
- Any other row adds a peak, unless it's off the map. Peaks that aren't listed stay.
- Nothing is imported if a row is bad or fits two peaks, if two rows go by one name or belong to one peak, or if two peaks would end up on one spot. The form says which rows to mend.
- A list with `Chuli,West` and a plain `Chuli` adds both, and is refused the second time, since `Chuli` then fits two peaks. Giving the plain one a visitor name of its own in the list, such as `Chuli,East`, mends it. A peak that's already imported isn't renamed, and is found only by its spot until you give it that name with `e`.

## A board without roofs

For a picture with only land and sky, set Roofs to `no` in the export form: press `x`, `Tab` twice, `Ctrl-U`, and type `no` `Enter`. That's for the one export, and the map and the terminal's skyline keep their roofs. The suggested file name is the same, so change it to keep both boards.

A summit that a roof hides is then painted, but still isn't named, since guests can't see it.

## Limits

### Screens and fonts

A terminal of 80 by 24 will do, and a larger one shows more names. Names in Devanagari need a font for it, in the terminal and wherever the board is printed. The width of a name on the signboard is an estimate, since the font is the printer's.

### Long ridges

Give a ridge a point at least every 10 km. It runs straight between its points while the Earth curves, and that keeps the dip in its middle under 2 m.

### Crowded boards

A board is clear if no leader touches another summit's dot or leader, and no two dots touch. Two summits with no others close by always come out clear, anywhere in the view, if a dot would fit between their dots. So do three like that on one bearing. A dot is 8 units across, in a picture that's at least 1,600 wide, so in a 120° view it's enough for two summits to be 1.3° apart in bearing.

A tighter crowd may not come out clear. The board is still written, with every name, and the message says that it's crowded and names two summits that clash. Narrow the view or move the viewpoint, and export again before you print.

### Damaged lists

**Check the counts and the heights after importing.** Some damage can't be told from what was meant, and goes in with no warning:

- An unquoted `8,167` is read as 8 m if its row still has no more cells than the header.
- A height that's cut short, such as `81` for 8167, is taken as it is.
- Ditto marks (`"`) in two rows are read as the quotes round one cell, which swallows the later row and any between.

### Typing

Spaces, zero-width spaces (U+200B) and direction marks (U+200E, U+200F) are dropped from both ends of a name or a title that you type, paste or list. Joiners and the inside of a name are left alone, and opening a map changes none of its names.

Alt with a key may edit the field that you're typing in, as Alt-Backspace erases a word, and otherwise does nothing. A terminal sends Alt as `Esc` and then the key, so `Esc` and another key at the same instant, within about a twentieth of a second, count as Alt with that key.

### Sharing the map's file

Copies of this program take turns to save. Another program's write to the map's file is looked for just before each save, so one that lands in that very instant can be lost.

## What's proved

These rules hold for every map and viewpoint. The proofs cover the rules themselves, and the next section lists the steps before and after them, which are only tested. It isn't proved that the program never crashes or hangs.

**Which summits are labeled.** These hold on the screen and the signboard alike.
- A summit isn't labeled if a drawn ridge, a roof or another peak is in its line of sight. That allows for eye height and the Earth's curve, and takes a ridge to run straight between its points.
- Every summit in the view that nothing hides is labeled once, unless the viewpoint is right on it.
- Only a summit in the view is called hidden. What's said to hide it is on the map, and is really in the way.
- Labels are in exact order of bearing from the left edge of the view, even across north. On one bearing, the nearer comes first.
- Each label has the names and the position of one peak.

**Where the labels go.** A pin marks a summit on the screen. On the signboard, a leader is the line from a name down to its summit's dot.
- Each pin and each dot is placed at its own summit, and a later bearing is never to the left of an earlier one.
- A visible summit has the same number on its pin and in the list, however that's scrolled.
- The signboard's names run from left to right. Going by their estimated widths, they fit on the board and don't overlap.
- Each leader starts under its own name and ends on its own dot. Leaders enter the picture apart, in the order of their names.
- If a board passes the check for crowding, no leader touches another summit's dot, and no two dots touch.

**Names.**
- A peak's form is refused for having no name when both are blank, and only then. The names that it accepts are the one or two that were typed.
- A summit's label has each of its names once, and leaves out only a blank one.

**Changes to the map.**
- Adding, moving, renaming or removing something changes nothing else, except that lines follow a peak or a corner that's moved. Only renaming a peak alters its names.
- The map refuses a change only if it would put two peaks on one spot, pull a line's corner off a peak, leave a line with one point or remove the last viewpoint. The map then stays as it was.
- No change puts two peaks on one spot.
- A ridge stays on its peak until the peak, the ridge or that point is removed. Removing a peak leaves its ridges.
- Each change can be undone, and then redone.
- When a removal, an undo or a redo changes the number of viewpoints, the view stays on the same one, unless that one went.

**Imports.** An import has two steps. It matches the list's rows to peaks, and then it changes the map.
- If a list is accepted, the matching gives each listed peak its row's place and height, and adds a peak for each row that has none. It moves and adds no other peak.
- The map changes whole or not at all. No peak is renamed or removed, and every ridge follows its own peak, even when two change places.
- If an import changes the map, one undo brings back the earlier map.
- Importing the same rows again straight afterward moves nothing and adds nothing, though they may be refused.

**Exports.**
- When the picture is made without roofs, no part of it comes from a roof.
- An export never changes a ridge or a roof on the map. Unless it changes the title, it changes nothing on the map and leaves nothing to undo.
- If the form is refused, the map stays as it was and no export starts. Once the form is accepted, a new title stays even if the board isn't written.

**Files.** These rely on what Stet's library says of its file calls.
- Only saving the map and a confirmed export can replace a file. An export first checks that the file isn't the map's. An import only reads.
- A save replaces the map's file only if that still holds what the program remembers.
- A changed map counts as saved only once it's written.
- When the editor closes, the map is saved, or else a copy is written or printed.

## What's only tested

Turning keys into changes, reading files, and painting the screen and the board are only tested. So is everything below.

**Which summits are labeled.** Tests check the shape that's given to a peak, and that a peak never hides its own summit. They also check where the view's edges are, and that the nearest obstruction is the one blamed.

**The picture.**
- Tests read the SVG and the screen back. They check where the skyline puts names and the mark for a hidden summit, that names lead to their own summits, that dots are on the painted land, and that the right obstruction is marked.
- Generated maps, and a board made from 1,000 peaks, are checked against separate trigonometry, to see that columns and heights are true to scale.
- Generated peaks and ridges are checked in the same way, to see that snow starts at about 5,300 m above sea level at any distance, with rock below it.

**Crowded boards.** Generated boards are read back and measured separately, to see that two summits, or three on one bearing, come out clear. Tests also show that every export runs the check for crowding and warns if it fails, and that the check finds leaders that touch each other, gives no warning for a clear board, and names a pair that really clash.

**Names.** Tests check what counts as a blank name, and what's dropped from a name's ends.

**Keys and forms.** Tests check that these change what's selected, that the editor keeps the changed map, and that every change goes through undo. They check that a new change, even turning the view, drops what was waiting for redo. They also check what a height of `+4` is measured from, and that Alt with a key does no more than edit a field.

**Latitudes and longitudes.** Tests check how they're read and placed, that the cursor's are shown, and that they're the same place from any viewpoint. The places of 1,000 imported peaks are checked against separate trigonometry.

**Imports.** Tests check how a list is read, which lists are refused, such as one with too many cells in a row, and the row numbers and counts in the messages. They also check that the map is changed as the matching says. Generated lists are compared with a plain version of the rules.

**Exports.** Tests check that only `y` confirms replacing a file, that the answer in Roofs is read and passed on to the picture, and that `yes` writes the usual board. Generated boards are compared with those of the same map with its roofs removed, to see that `no` shows what's behind each roof and changes nothing else on the board.

**Files.** Tests check that a map reads back as it was saved, and that a copy that's kept at exit is the latest. They also check that the program remembers the right contents of the map's file, so that someone else's work is never written over. Saving is tried with a power cut, a full disk, two copies that save at once, and a file that's written over or removed.

## What's checked as it runs

Names and the ranges of numbers are checked as they're typed or read from a file. A typed name must have a character that shows. A file is also checked for two peaks on one spot.
