// One tooth, with its face and whatever it has learned to carry. It stands on the origin, and is
// about 100 wide and 125 high.
import ../rules/chronicle { Precaution, Temperament, temperament }
import ../rules/jaw { Post, Tooth }
import ../rules/reign { Reign }
import ../words/cast { Rank }

const most_medals_drawn = 3

pub table color(post: Post) -> Literal {
  :treasury => "#e0a526"
  :defense  => "#e8705f"
  :tides    => "#4fb0d8"
  :food     => "#7dbb5c"
  :surface  => "#b48fdd"
}

pub view Figure(reign: Reign, tooth: Tooth) {
  fate = reign.chronicle.departure(tooth)?.deed

  <g class="figure" class.gilded={fate == :gilded}>
    <path class="enamel" d="M-48 -4C-42 -50 -24 -100 0 -126C24 -100 42 -50 48 -4Q0 10 -48 -4Z"/>
    <path class="shade" d="M3 -118C24 -95 40 -50 45 -6L33 -3C30 -50 20 -90 3 -118Z"/>
    <Face
      temper={temperament(reign.seed(), tooth)}
      is_bitter={fate is not none and fate != :gilded}
    />
    <Grooming rank={cast.rank(reign.seed(), tooth)}/>
    if not reign.chronicle.weeks_of(:capped, tooth).is_empty() {
      <g class="cap">
        <path d="M-33 -82L-42 -126L-19 -110L0 -132L19 -110L42 -126L33 -82Q0 -92 -33 -82Z"/>
        <path class="jewels" d="M-19 -97v.1M0 -101v.1M19 -97v.1"/>
      </g>
    }
    <path fill={color(tooth.post)} d="M0 -11L-16 -19V-3ZM0 -11L16 -19V-3Z"/>
    for precaution in reign.chronicle.precautions(tooth) {
      <Gear precaution={precaution}/>
    }
    for i in 0..min(reign.medals(tooth), most_medals_drawn) {
      <g class="medal" transform="translate({[0, -15, 15][i]} {[0, -2, -2][i]})">
        <circle r="9"/>
        <path d="M0 -5L3 4L-5 -2H5L-3 4Z"/>
      </g>
    }
  </g>
}

view Face(temper: Temperament, is_bitter: Bool) {
  <g class="eyes">
    <ellipse class="white" cx="-12" cy="-62" rx="10" ry="12"/>
    <ellipse class="white" cx="12" cy="-62" rx="10" ry="12"/>
    match temper {
      :nervous => <path class="pupils small" d="M-11 -60v.1M11 -60v.1"/>
      :steady => <path class="pupils" d="M-12 -57v.1M12 -57v.1"/>
      :dim => <path class="pupils" d="M-15 -58v.1M15 -66v.1"/>
    }
  </g>
  if is_bitter {
    <path d="M-23 -81L-4 -72M23 -81L4 -72M-10 -27Q0 -37 10 -27"/>
  } else {
    match temper {
      :nervous => {
        <path d="M-18 -78L-6 -84M18 -78L6 -84M-12 -29q4 -5 8 0t8 0t8 0"/>
        <path class="sweat" d="M27 -98q-9 14 0 15q9 -1 0 -15Z"/>
      }
      :steady => <path
        class="lids"
        d="M-22 -63a10 11 0 0 1 20 0ZM2 -63a10 11 0 0 1 20 0ZM-8 -29H8"
      />
      :dim => <path d="M-12 -33Q0 -21 12 -33"/>
    }
  }
}

view Grooming(rank: Rank) {
  match rank {
    :sir => <path
      class="hair"
      d="M0 -45Q-12 -35 -25 -45Q-17 -31 0 -40Q17 -31 25 -45Q12 -35 0 -45Z"
    />
    :lord => <path class="hair gray" d="M-21 -34Q-18 -49 0 -46Q18 -49 21 -34Q0 -41 -21 -34Z"/>
    :doctor => <path class="spectacles" d="M-27 -72h25v22h-25ZM2 -72h25v22h-25Z"/>
    :dame => <path class="rouge" d="M-25 -42v.1M25 -42v.1"/>
    :lady => <path
      class="hat"
      d="M-27 -98Q0 -94 25 -111L13 -112Q6 -134 -8 -127Q-18 -122 -16 -105Z"
    />
  }
}

view Gear(precaution: Precaution) {
  <g class="gear" data-gear={precaution.name}>
    match precaution {
      :written_orders => {
        <path class="quill" d="M-42 -22Q-66 -48 -56 -86Q-30 -60 -42 -22Z"/>
        <path d="M-39 -8L-51 -64"/>
      }
      :copies => {
        <path class="carbon" d="M35 -55l27 7l-9 34l-27 -7Z"/>
        <path class="carbon top" d="M26 -46h28v36h-28Z"/>
        <path class="writing" d="M32 -37h16M32 -29h16M32 -21h10"/>
      }
      :hiding => <path
        class="shades"
        d="M-30 -72H30L26 -54Q15 -45 4 -54L0 -65L-4 -54Q-15 -45 -26 -54Z"
      />
    }
  </g>
}

pub view Portrait(reign: Reign, tooth: Tooth) {
  <svg class="portrait" viewBox="-66 -134 132 146" aria-hidden="true">
    <Figure reign={reign} tooth={tooth}/>
  </svg>
}

// A precaution's gear by itself, as a badge.
pub view Emblem(precaution: Precaution) {
  (x, y) = match precaution {
    :written_orders => (-48, -47)
    :copies => (43, -32)
    :hiding => (0, -60)
  }

  <svg class="emblem" viewBox="{x - 44} {y - 44} 88 88" aria-hidden="true">
    <Gear precaution={precaution}/>
  </svg>
}
