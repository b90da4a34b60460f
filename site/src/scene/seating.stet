// Where each tooth is drawn, in a picture that's 800 wide and 775 high.
import ../rules/chronicle { Deed }
import ../rules/jaw { Post, Tooth }
import ../rules/reign { Reign }

// `x` and `y` are the middle of the tooth's base, and `tilt` is in degrees.
pub data Spot { x: Int, y: Int, scale: F64, tilt: Int = 0 }

// `fate` is none for a tooth that's still in the mouth.
pub data Place { tooth: Tooth, spot: Spot, fate: Deed? = none }

// Each bench is a curve across the mouth, which gets smaller toward the throat.
data Bench { spacing: Int, y: Int, curve: Int, scale: F64 }

const benches: List<Bench> = [
  Bench { spacing: 127, y: 588, curve: 15, scale: 1.0 },
  Bench { spacing: 113, y: 466, curve: 11, scale: 0.72 },
  Bench { spacing: 96, y: 380, curve: 7, scale: 0.57 },
  Bench { spacing: 77, y: 312, curve: 4, scale: 0.46 },
]

const throat = Spot { x: 400, y: 240, scale: 0.0, tilt: 720 }
const seabed_width = 17

// Any further to the right, the dentist's tail would be out of the picture.
const dentist_limit = 675

pub fn seat(post: Post, depth: Int) -> Spot {
  bench = benches[depth]
  column = Int(post) - 2
  Spot {
    x: 400 + column * bench.spacing,
    y: bench.y - column * column * bench.curve,
    scale: bench.scale,
    tilt: -column * 3,
  }
}

// The fallen spread out from the middle, to each side in turn. Later ones fill the gaps in front.
fn resting_spot(order: Int) -> Spot {
  (layer, place) = (order / seabed_width, order % seabed_width)
  side = if place % 2 == 0 { 1 } else { -1 }
  Spot {
    x: 400 + side * ((place + 1) / 2) * 44 + [0, 22, -11][layer % 3],
    y: 742 + layer % 3 * 12 + order * 5 % 7,
    scale: 0.4,
    tilt: 360 + order * 17 % 40 - 20,
  }
}

// Returns every tooth so far, from back to front. No move changes their order, which lets the
// browser slide each one from its old place to its new.
pub fn places(reign: Reign) -> List<Place> {
  var all = List<Place>(), fallen = 0
  for post in Post.all {
    for depth, tooth in reign.jaw.row(post) { all.push(Place { tooth, spot: seat(post, depth) }) }
  }

  for event in reign.chronicle.departures() {
    spot = if event.deed == :swallowed { throat } else { resting_spot(fallen) }
    if event.deed != :swallowed { fallen += 1 }
    all.push(Place { tooth: event.minister, spot, fate: event.deed })
  }

  all.sorted_by(place => (-place.tooth.number, Int(place.tooth.post)))
}

// The dentist waits by the king's brow, and swims to wherever he has just been working.
pub fn dentist(reign: Reign) -> Spot {
  event = reign.fresh_treatment() else return Spot { x: 625, y: 92, scale: 0.95, tilt: -14 }
  if event.deed == :xrayed { return Spot { x: 345, y: 222, scale: 0.9 } }
  patient = places(reign).first_where(place => place.tooth == event.minister)?.spot
    else panic("every tooth has a place")
  height = if event.deed == :capped { 62 } else { 130 }
  Spot { x: min(patient.x + 35, dentist_limit), y: patient.y - height, scale: 0.7 }
}
