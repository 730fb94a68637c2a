# Lodge Mountain View Board

Which mountain is which? Place peaks, ridges and roofs on a map in your terminal, and see a labeled skyline of what guests can really see from the terrace or the hill behind it. Then export it as a signboard, in SVG, with each summit's local and visitor names.

## Run it

    stet build
    tmp/main                      # opens lodge.json, or a sample from Ghorepani if there's none
    tmp/main ours.json --empty    # starts a map of your own

The map is saved as you work, and `?` lists every key. A terminal of 80 by 24 will do, and a larger one shows more names. Names in Devanagari need a font for it, in the terminal and wherever the board is printed.

Try these in order on the sample:

| Keys | What happens |
|-|-|
| `Tab`, `b` | Selects Gurja Himal, and shows the kitchen roof that hides it. |
| `w`, `]`, `Esc` | Picks up the viewpoint and lifts it a meter, so that Gurja Himal appears. Then puts it back. |
| `v` | Goes up the hill, where all eight summits show. |
| `g`, `0` `Enter`, `30000` `Enter` | Sends the cursor 30 km due north. The arrows move it too. |
| `p`, `Seto Chuli` `Enter`, `White Peak` `Enter`, `6500` `Enter` | Places a peak there. |
| `r`, `Tab`, `Space`, `Enter`, `White ridge` `Enter` | Draws a ridge to the next peak. `o` draws a roof in the same way. |
| `x`, `Enter` | Writes board-hill.svg. |

## What's proved

These hold for every map and viewpoint. The first three are about the list of labels that both the screen and the signboard are drawn from.

- A summit isn't labeled if any point of a drawn ridge or roof is in its line of sight.
- Every summit in the view that nothing hides is labeled, unless the viewpoint is right on it. What's blamed for hiding one is on the map, and is really in the way.
- Labels are in exact order of bearing from the left edge of the view, across north too. Each has both names and the position of one peak.
- No change to the map alters a peak's names, except renaming that peak. Moving a peak takes its ridges along, and removing one leaves them.
- Spreading out the signboard's labels keeps them in order and a set distance apart.

## What's only tested

- The allowances for eye height and the Earth's curve, the shape of a peak's own bulk, where the view's edges are, and that the nearest obstruction is the one blamed. One test checks a board made from 1,000 peaks against separate trigonometry.
- Painting the screen and the SVG, and the keys, forms and undo. The width of a name on the signboard is an estimate, since the font is the printer's.
- Saving, including a power cut, a full disk and two copies that save at once.

Names and the ranges of numbers are checked as they're typed or read from a file.
