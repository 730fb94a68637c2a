// Traces the land in the signboard's picture, by joining the scenery's strips into patches.
import ./board_layout { Picture, margin }
import ./panorama { Panorama }
import ./scenery { Band }
import ./survey { Survey }

// A run of strips in which the same band shows. It has a top and a bottom for each.
pub data Patch { band: Band, left: Int, edges: List<(F64, F64)> = [] }

pub fn patches(map: Survey, view: Panorama, picture: Picture, shows_roofs: Bool) -> List<Patch> {
  var finished = List<Patch>(), open = List<Patch>()
  for x in 0..picture.width {
    var continued = List<Patch>(), bottom = F64(picture.bottom())
    for band in scenery.strip(map, view, (F64(x) + 0.5) / F64(picture.width), shows_roofs) {
      top = picture.y(band.top)
      if top == bottom { continue }

      found = open.find_where(
        patch => patch.band.cause == band.cause and patch.band.color() == band.color()
      )
      var patch = if found is some(i) { open.remove(i) } else { Patch { band, left: margin + x } }
      patch.edges.push((top, bottom))
      continued.push(patch)
      bottom = top
    }

    finished.append(replace(edit open, continued))
  }

  finished + open
}
