canvas {
  position: absolute;
  inset: 0;
  width: 100%;
  height: 100%;
  background:
    radial-gradient(60% 70% at 8% 12%, #3b246055, transparent),
    radial-gradient(70% 60% at 90% 95%, #17456555, transparent),
    #080a1c;
}

.plaque {
  position: absolute;
  bottom: 0.5rem;
  left: 50%;
  width: max-content;
  max-width: 94%;
  margin: 0;
  padding: 0.4em 1em;
  translate: -50%;
  border-radius: 0.6em;
  background: var(--cream);
  color: #33150a;
  font: clamp(0.8rem, 1.9cqw, 1.1rem) / 1.25 var(--font-heading);
  pointer-events: none;
}
