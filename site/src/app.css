.farm { display: grid; grid-template-columns: minmax(0, 1fr) clamp(550px, 41%, 570px); gap: 14px; }
.full-width { grid-column: 1 / -1; }

@media (min-width: 1151px) {
  .full-width { --hutches-across: 4; }
}

@media (max-width: 1150px) {
  .farm { grid-template-columns: minmax(0, 1fr); }
}
