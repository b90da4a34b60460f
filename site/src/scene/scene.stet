// The picture: the king's open mouth, the rows inside it, and the former ministers on the seabed.
import ../rules/jaw { Post }
import ../rules/reign { Reign }
import ../words/cast
import ./figure { Figure }
import ./seating { Place }
import ./shark { Head, Mood, Seabed }

const worrying_majesty = 30

fn mood(reign: Reign) -> Mood {
  if reign.is_over() { return :ruined }
  if reign.stage == :blame or reign.majesty <= worrying_majesty { :worried } else { :smug }
}

pub view Scene(reign: Reign) {
  <svg
    class="scene"
    viewBox="0 0 800 775"
    role="group"
    aria-label="The king’s mouth, and the ministers in it"
  >
    <Seabed/>
    <Head mood={mood(reign)}/>
    for post in Post.all {
      <Nameplate reign={reign} post={post}/>
    }
    for place in seating.places(reign) key (reign.seed(), place.tooth.post, place.tooth.number) {
      <Member reign={reign} place={place}/>
    }
  </svg>
}

view Nameplate(reign: Reign, post: Post) {
  spot = seating.seat(post, 0)

  <g class="nameplate" transform="translate({spot.x} {spot.y + 11}) rotate({spot.tilt})">
    <rect x="-59" width="118" height="43" rx="6" fill={figure.color(post)}/>
    <text class="post" y="16">{post.title}</text>
    <text class="holder" y="35">{cast.surname(reign.seed(), reign.jaw.minister(post))}</text>
  </g>
}

view Member(reign: Reign, place: Place) {
  (tooth, spot) = (place.tooth, place.spot)

  <g
    class="member"
    class.fallen={place.fate is not none}
    class.swallowed={place.fate == :swallowed}
    style.transform="translate({spot.x}px, {spot.y}px) rotate({spot.tilt}deg) scale({spot.scale})"
    role="img"
    aria-label={cast.full_name(reign.seed(), tooth)}
  >
    <g class="growing"><Figure reign={reign} tooth={tooth}/></g>
  </g>
}
