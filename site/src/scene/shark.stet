// The king himself, and the sea around him.

pub type Mood = smug | worried | ruined

pub view Seabed() {
  <g class="bubbles">
    for i in 0..9 {
      <circle
        cx={i * 331 % 900 - 50}
        cy="740"
        r={4 + i * 5 % 9}
        style.animation-delay="{-i * 1900}ms"
      />
    }
  </g>
  <path
    class="kelp"
    d="M8 730q-26 -40 0 -80t0 -80M-24 730q22 -55 0 -105t0 -105M786 730q24 -35 0 -70t4 -60"
  />
  <path
    class="sand"
    d="M-2000 716H-100Q80 694 260 712T620 710T1000 712T1400 716H4000V30000H-2000Z"
  />
}

// This is all that's behind the ministers.
pub view Head(mood: Mood) {
  <g class="shark" data-mood={mood.name}>
    <path
      class="fin"
      d="M90 380Q10 450 -8 590Q70 560 130 520ZM710 380Q790 450 808 590Q730 560 670 520Z"
    />
    <path
      class="ermine"
      d="M62 520Q40 600 130 640Q250 700 400 698Q550 700 670 640Q760 600 738 520Z"
    />
    <path
      class="spots"
      d="M85 588l-3 8M140 622l-2 9M215 654l-1 9M305 674v9M400 679v9M495 674v9M585 654l1 9M660 622l2 9M715 588l3 8"
    />
    <path
      class="skin"
      d="M400 48C450 48 520 88 590 135C700 205 778 320 778 450C778 590 590 668 400 668C210 668 22 590 22 450C22 320 100 205 210 135C280 88 350 48 400 48Z"
    />
    <path
      class="belly"
      d="M400 108C435 108 490 160 570 195C680 245 745 340 748 460C745 585 580 664 400 664C220 664 55 585 52 460C55 340 120 245 230 195C310 160 365 108 400 108Z"
    />
    <path d="M366 142l14 11M434 142l-14 11"/>
    <path d="M108 236l17 13M90 260l17 12M74 285l17 10M692 236l-17 13M710 260l-17 12M726 285l-17 10"/>
    <Eye mood={mood}/>
    <g transform="translate(800 0) scale(-1 1)"><Eye mood={mood}/></g>
    <g class="crown">
      <path class="gold" d="M338 80L322 22L364 46L400 10L436 46L478 22L462 80Q400 94 338 80Z"/>
      <path class="jewels" d="M364 68v.1M400 66v.1M436 68v.1"/>
    </g>
    <Mouth/>
  </g>
}

view Eye(mood: Mood) {
  <g transform="translate(243 146)">
    <circle class="white" r="31"/>
    match mood {
      :smug => {
        <circle class="pupil" cx="7" cy="9" r="13"/>
        <path class="skin" d="M-28 -14A31 31 0 0 1 31 4Z"/>
      }
      :worried => {
        <circle class="pupil" cx="4" cy="5" r="6"/>
        <path d="M-32 -30L18 -48"/>
      }
      :ruined => <path d="M-13 -13L13 13M13 -13L-13 13"/>
    }
  </g>
}

view Mouth() {
  <path
    class="gum"
    d="M400 182C590 182 738 310 738 460C738 570 580 648 400 648C220 648 62 570 62 460C62 310 210 182 400 182Z"
  />
  <path
    class="maw"
    d="M400 198C580 198 722 316 722 460C722 550 570 610 400 610C230 610 78 550 78 460C78 316 220 198 400 198Z"
  />

  // Each ring is the gum that a bench of deputies stands on.
  <path
    class="ring"
    d="M100 368C150 265 270 200 400 200C530 200 650 265 700 368C600 492 200 492 100 368Z"
  />
  <path
    class="ring"
    d="M140 308C200 240 295 200 400 200C505 200 600 240 660 308C570 400 230 400 140 308Z"
  />
  <path
    class="ring"
    d="M194 260C250 222 320 200 400 200C480 200 550 222 606 260C530 326 270 326 194 260Z"
  />
  <path
    class="gum"
    d="M64 476C130 540 260 580 400 580C540 580 670 540 736 476C722 578 570 648 400 648C230 648 78 578 64 476Z"
  />
  for i in -6..=6 {
    <path
      class="fang"
      d="M-17 0Q0 -6 17 0Q10 22 0 36Q-10 22 -17 0Z"
      transform="rotate({F64(i) * 7.6} 400 560) translate(400 196)"
    />
  }
}
