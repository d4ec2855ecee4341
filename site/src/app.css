.farm { display: grid; grid-template-columns: minmax(0, 1fr) 570px; gap: 14px; }

@media (max-width: 1150px) {
  .farm { grid-template-columns: minmax(0, 1fr); }
}
