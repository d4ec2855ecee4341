.pen { position: relative; container-type: inline-size; }

svg { display: block; width: 100%; stroke-linecap: round; stroke-linejoin: round; }
.straw { fill: var(--straw); transition: fill 0.9s; }
.frame { fill: none; stroke: #8c6540; stroke-width: 4; }
.hedge { fill: #93b27a; }
.rail { stroke: #c7ad83; stroke-width: 6; stroke-linecap: butt; }
.picket { fill: #efe3c6; stroke: #c7ad83; }
.tuft { fill: #7ba162; }
.stalk { stroke: #a9812f; stroke-width: 1.5; opacity: 0.35; }
.hollow { fill: #87622f; }
.rim { fill: #c99a4b; stroke: #87622f; stroke-width: 1.2; }
.weave { fill: none; stroke: #87622f; }
.egg { animation: lay 0.45s cubic-bezier(0.3, 1.7, 0.6, 1); }
.eggshell { fill: #fffaec; stroke: #6b5233; }
.speckles { stroke: #6b5233; stroke-width: 2.2; }

.signs { position: absolute; inset: 3.6cqw 4cqw auto; display: flex; justify-content: space-between; align-items: start; }
.signs > * { margin: 0; padding: 0 2.6cqw; border-radius: 1.8cqw; line-height: 6.8cqw; white-space: nowrap; box-shadow: 0 1px 2px #0004; }
h3 { background: #6c4a2b; color: #fff6df; font-size: 4.4cqw; }
h3 small { color: inherit; font-size: 3.9cqw; font-style: italic; font-weight: 400; line-height: 1; }
.signs p { background: var(--paper); font-size: 3.6cqw; font-variant-numeric: tabular-nums; }

.ripple { position: absolute; inset: 0; z-index: 1; pointer-events: none; clip-path: inset(3% 2% round 4cqw); }
.of-ruffle { color: var(--restless); }
.of-stretch { color: var(--calm); }
.ring { fill: currentColor; fill-opacity: 0.1; stroke: currentColor; stroke-width: 4; opacity: 0; animation: widen 0.45s ease-out; }
.of-ruffle .ring { stroke-dasharray: 3 13; stroke-width: 14; stroke-linecap: butt; }
.mote { fill: currentColor; stroke: white; stroke-width: 1.5; translate: var(--reach) -36px; animation: cross 0.4s linear; }
.mote path { animation: arc 0.2s ease-out 2 alternate; }

@keyframes widen { from { scale: 0.25; opacity: 0.7; } }
@keyframes cross { from { translate: 0 -36px; } }
@keyframes arc { to { translate: 0 -30px; } }
@keyframes lay { from { transform: translateY(-18px) scale(0.2); } }
