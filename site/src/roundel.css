svg { display: block; }
polygon, .eye { fill: var(--ink); }
.ring { fill: var(--cream); stroke-width: 0.34; }
.plume { fill: var(--gold); }
