.plumage-0 { --coat: #94714b; --wing: #5f452c; --belly: #f1dfba; }
.plumage-1 { --coat: #cf7d4a; --wing: #974a27; --belly: #fde3c4; }
.plumage-2 { --coat: #909eb0; --wing: #586579; --belly: #eef0f2; }
.plumage-3 { --coat: #eccb7c; --wing: #bd903c; --belly: #fff8e3; }

.quail { stroke-linecap: round; stroke-linejoin: round; }
.shadow { fill: #4a341526; }
.legs { fill: none; stroke: #a3622b; stroke-width: 2.6; }
.coat, .hackles { fill: var(--coat); stroke: var(--ink); stroke-width: 1.6; }
.dark-feathers { fill: var(--wing); stroke: var(--ink); stroke-width: 1.4; }
.belly { fill: var(--belly); }
.scallops { fill: none; stroke: var(--wing); stroke-width: 1.3; }
.streaks { fill: none; stroke: var(--belly); stroke-width: 1.8; }
.topknot, .beak, .pupil { fill: var(--ink); }
.comb { fill: #d2352b; stroke: var(--ink); stroke-width: 1.4; }
.cheek { fill: #ee8f7d; opacity: 0.25; }
.lid { fill: none; stroke: var(--ink); stroke-width: 1.9; }
.wide-eye { fill: white; stroke: var(--ink); stroke-width: 1.2; }

.figure { transform-origin: 0 36px; transition: translate 0.5s; animation: breathe 3.4s var(--offbeat, 0s) infinite; }
.topknot { transform-origin: 21px -40px; transition: rotate 0.5s; }
.hackles { scale: 0.55; transition: scale 0.3s; }

.is-restless .hackles { scale: 0.95; }
.is-frantic .hackles { scale: 1.12; }
.is-restless .topknot, .is-frantic .topknot { rotate: -24deg; }
.is-restless .figure { animation: fidget 1.7s var(--offbeat, 0s) infinite; }
.is-frantic .figure { animation: fidget 0.7s var(--offbeat, 0s) infinite; }
.is-calm .figure { translate: 0 4px; }
.is-blissful .figure { translate: 0 10px; }
.is-blissful .topknot { rotate: 22deg; }
.is-calm .cheek, .is-blissful .cheek { opacity: 0.7; }

.wing { transform-origin: 4px -3px; }
.ruffling .figure { animation: ruffle 0.45s infinite; }
.ruffling .hackles { scale: 1.25; transition-duration: 0.1s; }
.stretching .figure { animation: lean 0.45s ease-in-out infinite; }
.stretching .wing { animation: reach 0.45s ease-in-out infinite; }

.portrait { flex: none; width: 1.8em; height: 1.8em; }
.portrait .figure { animation: none; }

@keyframes ruffle { 15%, 45%, 75% { transform: rotate(-7deg) scale(1.08); } 30%, 60% { transform: rotate(7deg) scale(1.08); } }
@keyframes lean { 55% { transform: rotate(9deg) scale(1.07, 0.97); } }
@keyframes reach { 55% { transform: rotate(42deg) scale(1.3, 1); } }
@keyframes breathe { 50% { transform: scale(1.015, 1.035); } }
@keyframes fidget { 10% { transform: rotate(-3deg); } 20% { transform: rotate(3deg); } 30% { transform: none; } }
