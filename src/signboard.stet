// The signboard, as an SVG that a sign maker can print at any size.
import ./board_land
import ./board_layout { BoardLayout, Label }
import ./board_svg
import ./ink
import ./panorama { Panorama }
import ./survey { Names, Survey }

// Two summits whose dots or leaders touch.
pub data Clash { left: Names, right: Names }

// `clash` is none if the board is clear.
pub data Board { svg: Text, clash: Clash? }

// A roof that's left out of the picture still hides its summits from guests, so they aren't named.
pub fn Board.new(map: Survey, view: Panorama, shows_roofs: Bool = true) -> Board {
  layout = BoardLayout.new(map.title, view)
  land = board_land.patches(map, view, layout.picture, shows_roofs)
  Board {
    svg: board_svg.write(layout, land, view.viewpoint.arc),
    clash: clash_among(layout.labels),
  }
}

fn clash_among(labels: [Label]) -> Clash? {
  // **With no warning, each name leads to its own dot and touches no other.**
  claim if result is none {
    ink.leads_to_no_other_dot(labels.map(label => label.leader), 0)
  }

  (left, right) = try ink.find_clash(labels.map(label => label.leader))
  Clash { left: labels[left].peak.names, right: labels[right].peak.names }
}
