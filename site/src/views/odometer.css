.odometer {
  display: inline-flex;
  align-items: end;
  gap: 0.05em;
  padding: 0.08em;
  border-radius: 0.2em;
  background: #14110e;
  color: #fffaf0;
  font: 700 1em / 1.22 var(--font-figures);
  print-color-adjust: exact;
}

.drum {
  width: 0.8em;
  border-radius: 0.1em;
  background: linear-gradient(#14110e, #403930 35%, #403930 60%, #14110e);
  text-align: center;
}

.drum:last-child {
  background: linear-gradient(#0008, #0000 30%, #0000 65%, #0008), var(--drum, #9c3d14);
}

.point {
  width: 0.24em;
  display: flex;
  justify-content: center;
}
