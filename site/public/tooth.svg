<svg xmlns="http://www.w3.org/2000/svg" viewBox="-72 -134 144 144" stroke="#14202e" stroke-linecap="round" stroke-linejoin="round">
  <path d="M-48 -4C-42 -50 -24 -100 0 -126C24 -100 42 -50 48 -4Q0 10 -48 -4Z" fill="#fffaea" stroke-width="9"/>
  <path d="M-14 -52v.1M14 -52v.1" stroke-width="16"/>
</svg>
