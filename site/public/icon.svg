<svg xmlns="http://www.w3.org/2000/svg" viewBox="0 -12 100 100">
  <path d="M0 2Q50 10 100 2" fill="none" stroke="#8a7358" stroke-width="5"/>
  <path d="M38 3Q50 19 62 3L76 7 93 27 81 37 73 29 74 76Q50 80 26 76L27 29 19 37 7 27 24 7Z" fill="#d2413a"/>
  <path d="M30-8V14M70-8V14" stroke="#dda82f" stroke-width="8"/>
</svg>
