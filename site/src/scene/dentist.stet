// The Royal Dentist, a cleaner wrasse. He faces left with his nose on the origin, and is about 170
// long.
import ../rules/chronicle { Deed }

// He holds the tool for a `treatment`, or else his mirror.
pub view Dentist(treatment: Deed?) {
  <g class="wrasse">
    <path class="tail" d="M128 0L170 -24Q160 0 170 24Z"/>
    <path class="tail" d="M52 -24Q88 -46 122 -12ZM78 20Q100 38 120 10Z"/>
    <path class="body" d="M0 2Q14 -26 56 -27Q104 -24 138 0Q104 24 56 26Q16 24 0 2Z"/>
    <path class="smock" d="M2 2Q14 -24 56 -25Q68 0 56 24Q16 22 2 2Z"/>
    <path class="stripe" d="M14 -8L134 -8L164 -12V12L134 6L16 -2Z"/>
    <circle class="white" cx="26" cy="-7" r="9"/>
    <path class="pupil" d="M23 -6v.1"/>
    <path d="M5 6Q13 13 23 10"/>
    <path class="white" d="M22 -22L20 -46L54 -50L58 -26Q40 -28 22 -22Z"/>
    <path class="badge" d="M38 -43v12M32 -37h12"/>
    <Tool treatment={treatment}/>
    <path class="tail" d="M52 12Q44 34 26 34Q32 20 42 12Z"/>
  </g>
}

view Tool(treatment: Deed?) {
  match treatment {
    some(:xrayed) => {
      <rect class="film" x="-12" y="22" width="44" height="46" rx="4"/>
      <path class="ghost-tooth" d="M-3 60Q0 42 10 29Q20 42 23 60Z"/>
    }
    some(:flossed) => {
      <path class="floss" d="M28 33Q-6 20 -14 44T-40 52"/>
      <rect class="white" x="16" y="30" width="22" height="22" rx="6"/>
    }
    some(:capped) => <path class="gold" d="M-6 62L-10 32L3 42L12 26L21 42L34 32L30 62Z"/>
    else => {
      <path d="M32 30L2 42"/>
      <circle class="mirror" cx="-5" cy="45" r="8"/>
    }
  }
}

pub view DentistPortrait(treatment: Deed?) {
  <svg class="portrait" viewBox="-24 -56 200 130" aria-hidden="true">
    <Dentist treatment={treatment}/>
  </svg>
}
