.odometer {
  position: absolute;
  inset: max(3.2rem, 8vh) 0 auto;
  display: grid;
  justify-items: center;
  gap: 0.3rem;
  animation: appear 0.6s;
}

p { margin: 0; }

.distance {
  margin: 0;
  font: clamp(2rem, 8vh, 4rem)/1.05 var(--font-heading);
  font-variant-numeric: lining-nums tabular-nums;
}
