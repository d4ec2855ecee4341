.hatching { width: min(780px, 94vw); max-width: none; text-align: center; }
h2 { font-size: 1.8rem; }
ul { display: grid; grid-template-columns: repeat(auto-fit, minmax(130px, 1fr)); gap: 14px; list-style: none; padding: 0; margin: 12px 0 20px; }
li, li h3, li p { margin: 0; }
h3 { font-size: 1rem; }
svg { width: 100%; stroke-linecap: round; stroke-linejoin: round; }
button { min-height: 44px; padding-inline: 24px; justify-self: center; }

.half-shell { fill: #fffaec; stroke: #6b5233; }
.cap { opacity: 0; animation: pop 0.6s var(--wait) backwards; }
.chick { animation: peek 0.6s var(--wait) backwards; }

@keyframes pop { 0%, 60% { opacity: 1; } to { transform: translate(10px, -32px) rotate(40deg); } }
@keyframes peek { from { transform: translateY(7px) scale(0.8); } }
