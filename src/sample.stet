// The map that a new file starts with: a lodge at Ghorepani, below Poon Hill. The peaks are about
// where they really are, and the ridges and the roof are sketches.
import ./angles { degree }
import ./compass { Arc }
import ./globe { Anchor }
import ./space { Spot, meter }
import ./survey { Change, Line, Names, Peak, Survey, Viewpoint }

fn at(east: Int, north: Int, height: Int) -> Spot {
  Spot { east: east * meter, north: north * meter, height: height * meter }
}

const anchor = Anchor {
  east: 0,
  north: 0,
  latitude: 284 * degree / 10,
  longitude: 837 * degree / 10,
}

const gurja = at(-41_400, 30_300, 7193)
const dhaulagiri = at(-20_800, 32_800, 8167)
const tukuche = at(-13_600, 38_200, 6920)
const nilgiri = at(4500, 31_900, 7061)
const annapurna = at(11_800, 21_700, 8091)
const annapurna_south = at(10_400, 13_000, 7219)
const hiunchuli = at(15_000, 12_000, 6441)
const fishtail = at(24_400, 10_500, 6993)

const peaks: List<Peak> = [
  peak("गुर्जा हिमाल", "Gurja Himal", gurja),
  peak("धौलागिरी", "Dhaulagiri", dhaulagiri),
  peak("टुकुचे", "Tukuche", tukuche),
  peak("नीलगिरि", "Nilgiri", nilgiri),
  peak("अन्नपूर्ण", "Annapurna I", annapurna),
  peak("अन्नपूर्ण दक्षिण", "Annapurna South", annapurna_south),
  peak("हिउँचुली", "Hiunchuli", hiunchuli),
  peak("माछापुच्छ्रे", "Fishtail", fishtail),
]

const lines: List<Line> = [
  ridge("Dhaulagiri Himal", [
    at(-50_000, 22_000, 4500),
    gurja,
    at(-35_000, 33_000, 5900),
    at(-31_000, 35_000, 6700),
    at(-25_500, 31_500, 5500),
    dhaulagiri,
    at(-16_500, 35_500, 5800),
    tukuche,
    at(-4000, 36_000, 2600),
  ]),
  ridge("Annapurna Himal", [
    at(-3000, 31_000, 2500),
    nilgiri,
    at(7500, 27_000, 5600),
    annapurna,
    at(10_500, 16_500, 6200),
    annapurna_south,
    at(13_000, 12_500, 5700),
    hiunchuli,
    at(18_000, 10_000, 3500),
  ]),
  ridge("Fishtail ridge", [
    at(24_000, 17_000, 5300),
    at(24_300, 12_500, 5500),
    fishtail,
    at(24_000, 8500, 5400),
    at(23_000, 2000, 3400),
  ]),
  ridge("Myagdi hills", [
    at(-21_000, 8000, 3300),
    at(-16_000, 16_000, 4000),
    at(-9000, 20_000, 3700),
    at(-2500, 20_000, 2000),
  ]),
  ridge("Khopra ridge", [
    at(-2500, 8000, 2400),
    at(800, 8200, 3400),
    at(4500, 9500, 4000),
    at(7500, 9000, 3900),
    at(9000, 6000, 2900),
  ]),
  ridge("Deurali ridge", [
    at(500, 1900, 2780),
    at(1200, 1500, 2960),
    at(1700, 900, 3230),
    at(2000, 0, 3280),
    at(1800, -1200, 2900),
  ]),
  Line {
    kind: :roof,
    name: "Kitchen roof",
    points: [at(-30, 10, 2876), at(-25, 17, 2879), at(-19, 23, 2876)],
  },
]

fn peak(local: Str, visitor: Str, spot: Spot) -> Peak {
  Peak { names: Names { local: copy local, visitor: copy visitor }, spot }
}

fn ridge(name: Str, points: [Spot]) -> Line {
  Line { kind: :ridge, name: copy name, points: copy points }
}

pub fn ghorepani() -> Survey {
  arc = Arc { facing: 5, width: 140 }
  terrace = Viewpoint { name: "Terrace", spot: at(0, 0, 2874), arc }
  hill = Viewpoint { name: "Hill", spot: at(-1050, -60, 3210), arc }
  var map = Survey.new("Ghorepani Mountain View", [terrace, hill])
  changes = peaks.map(each => Change.add_peak(each)) + lines.map(each => Change.add_line(each))
  for change in changes + [:set_anchor(anchor)] {
    map.apply(change) catch _ { panic("the sample's peaks are apart") }
  }

  map
}

// The terrace is the map's origin.
pub fn empty() -> Survey {
  Survey.new("Mountain View", [Viewpoint { name: "Terrace", spot: at(0, 0, 0) }])
}
