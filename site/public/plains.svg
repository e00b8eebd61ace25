<svg xmlns="http://www.w3.org/2000/svg" viewBox="0 0 1600 260" preserveAspectRatio="xMidYMax slice">
  <defs>
    <path id="tuft" d="M0 0v-20M-2 0q-1-10-9-15M2 0q1-10 9-15M-4 0q-4-5-11-6M4 0q4-5 11-6" fill="none" stroke="#9dbb61" stroke-width="2.4" stroke-linecap="round"/>
    <path id="cow" fill="#3a1c10" d="M-30-36q10-3 34-1q6-6 12-2l10 2l1-6l4 5l4 1l9 12q0 4-5 4l-11-3q-4 9-11 11v13h-5l-2-13q-14 3-28-1l-4 6l1 8h-5l-3-14q-3-6-2-14l-3 14h-2q0-18 6-22z"/>
  </defs>
  <circle cx="620" cy="128" r="72" fill="#efb45a"/>
  <path d="M0 160l130-6l40-36h190l46 38l520 2l50-28h120l40 26l464 4v100H0z" fill="#d98450"/>
  <path d="M0 182q400-22 800-6t800-4v88H0z" fill="#b9552a"/>
  <path d="M0 226q420-24 820-6t780-8v48H0z" fill="#8d3818"/>
  <g fill="none" stroke="#3a1c10" stroke-width="3" stroke-linecap="round">
    <path d="M902 190l18-122l18 122M906 164h28l-24-28h20l-16-28h12M920 62h42"/>
    <circle cx="920" cy="62" r="22" stroke-width="18" stroke-dasharray="5 4.2" stroke-linecap="butt"/>
    <path d="M960 62l18-11v22z" fill="#3a1c10"/>
  </g>
  <rect x="952" y="160" width="52" height="30" rx="3" fill="#3a1c10"/>
  <use href="#cow" x="690" y="200"/>
  <use href="#cow" transform="translate(756 202) scale(.62)"/>
  <use href="#cow" transform="translate(850 204) scale(-1.05 1.05)"/>
  <use href="#cow" transform="translate(420 194) scale(.85)"/>
  <use href="#cow" transform="translate(1180 198) scale(-.8 .8)"/>
  <use href="#tuft" x="120" y="246"/><use href="#tuft" x="260" y="236"/><use href="#tuft" x="380" y="250"/>
  <use href="#tuft" x="540" y="238"/><use href="#tuft" x="660" y="252"/><use href="#tuft" x="790" y="242"/>
  <use href="#tuft" x="930" y="250"/><use href="#tuft" x="1080" y="240"/><use href="#tuft" x="1240" y="252"/>
  <use href="#tuft" x="1400" y="240"/><use href="#tuft" x="1520" y="250"/>
</svg>
