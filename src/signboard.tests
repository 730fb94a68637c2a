import ./helpers { add_peak, at, survey_of }
import ./sample

fn board(map: Survey, viewpoint: Size = 0) -> Text {
  svg(map, Panorama.new(map, map.viewpoints[viewpoint]))
}

// The lines of each summit's label, joined by bars.
fn captions(source: Str) -> List<Text> {
  source.split_text(`<g class="summit">`).list()[1..].map(group => {
    texts = group.lines().filter_map(line => line.strip_suffix("</text>"))
    texts.map(line => line.cut('>').1 else panic("a tag ends")).join(" | ")
  })
}

test "the terrace's board names just what it sees, from west of north to east of it" {
  source = board(sample.ghorepani())
  expect captions(source) == [
    "धौलागिरी | Dhaulagiri | 8,167 m",
    "टुकुचे | Tukuche | 6,920 m",
    "नीलगिरि | Nilgiri | 7,061 m",
    "अन्नपूर्ण | Annapurna I | 8,091 m",
    "अन्नपूर्ण दक्षिण | Annapurna South | 7,219 m",
    "हिउँचुली | Hiunchuli | 6,441 m",
  ]
  expect not source.contains("Fishtail") and board(sample.ghorepani(), 1).contains("Fishtail")
}

test "a leader ends at its summit's bearing" {
  // 45° is seven eighths of the way from 300° to 60°.
  expect board(survey_of([add_peak("A", at(9001, 9000, 5000))]))
    .contains("<circle cx=\"{margin + 1400}\"")
}

test "a name can't add markup" {
  source = board(survey_of([add_peak("<b>&", at(0, 9000, 5000))]))
  expect captions(source) == ["&lt;b&gt;&amp; Himal | Mount &lt;b&gt;&amp; | 5,000 m"]
}

test "a board holds any number of summits" {
  count = each(0, 1, 40)
  map = survey_of(List.filled_by(count, i => add_peak("{i}", at(i - 20, 9000, 5000))))
  expect captions(board(map)) == List.filled_by(count, i => "{i} Himal | Mount {i} | 5,000 m")
}
