// The picture: the king's open mouth, the rows inside it, and the former ministers on the seabed.
import ../rules/jaw { Post, Tooth }
import ../rules/reign { Reign }
import ../words/cast
import ../words/narration
import ./dentist { Dentist }
import ./figure { Figure }
import ./seating { Place }
import ./shark { Head, Mood, Seabed }

const worrying_majesty = 30

fn mood(reign: Reign) -> Mood {
  if reign.is_over() { return :ruined }
  if reign.stage == :blame or reign.majesty <= worrying_majesty { :worried } else { :smug }
}

// The light falls on the minister whom the king has in mind, and afterward on the witnesses.
fn is_lit(reign: Reign, picked: Post, tooth: Tooth) -> Bool {
  if reign.is_over() { return false }
  if reign.stage != :aftermath { return tooth == reign.jaw.minister(picked) }
  reign.chronicle.events.last() is some(event) and event.witnesses.has(tooth)
}

pub view Scene(reign: Reign, picked: Post, on.inspect: Tooth) {
  <svg
    class="scene"
    viewBox="0 0 800 775"
    role="group"
    aria-label="The king’s mouth, and the ministers in it"
  >
    <Seabed/>
    <Head mood={mood(reign)}/>
    for post in Post.all {
      <Nameplate reign={reign} post={post}/>
    }
    for place in seating.places(reign) key (reign.seed(), place.tooth.post, place.tooth.number) {
      <Member
        reign={reign}
        place={place}
        is_in_light={is_lit(reign, picked, place.tooth)}
        on.inspect={on.inspect(place.tooth)}
      />
    }
    if not reign.is_over() { <Attendant reign={reign}/> }
  </svg>
}

view Attendant(reign: Reign) {
  spot = seating.dentist(reign)

  <g
    class="dentist"
    style.transform="translate({spot.x}px, {spot.y}px) rotate({spot.tilt}deg) scale({spot.scale})"
    role="img"
    aria-label="The Royal Dentist, a cleaner wrasse"
  >
    <Dentist treatment={reign.fresh_treatment()?.deed}/>
  </g>
}

view Nameplate(reign: Reign, post: Post) {
  spot = seating.seat(post, 0)
  name = cast.surname(reign.seed(), reign.jaw.minister(post))

  <g class="nameplate" transform="translate({spot.x} {spot.y + 11}) rotate({spot.tilt})">
    <rect x="-59" width="118" height="43" rx="6" fill={figure.color(post)}/>
    <text class="post" y="16">{post.title}</text>
    <text class="holder" class.long={name.size > 10} y="35">{name}</text>
  </g>
}

view Member(reign: Reign, place: Place, is_in_light: Bool, on.inspect) {
  (tooth, spot) = (place.tooth, place.spot)
  name = cast.full_name(reign.seed(), tooth)

  <g
    class="member"
    class.lit={is_in_light}
    class.fallen={place.fate is not none}
    class.swallowed={place.fate == :swallowed}
    style.transform="translate({spot.x}px, {spot.y}px) rotate({spot.tilt}deg) scale({spot.scale})"
    role="button"
    tabindex="0"
    aria-label={name}
    data-tip="{name}, {narration.position(reign, tooth)}"
    on.click={on.inspect()}
    on.keydown.enter.prevent={on.inspect()}
    on.keydown.space.prevent={on.inspect()}
  >
    <path class="halo" d="M-48 -4C-42 -50 -24 -100 0 -126C24 -100 42 -50 48 -4Z"/>
    <g class="growing"><Figure reign={reign} tooth={tooth}/></g>
    if is_in_light and reign.stage == :aftermath and reign.chronicle.converts().has(tooth) {
      <g class="realization" transform="translate(44 -118)">
        <circle r="21"/>
        <path d="M0 -11V2M0 12v.1"/>
      </g>
    }
  </g>
}
