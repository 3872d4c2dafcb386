canvas {
  position: absolute;
  inset: 0;
  width: 100%;
  height: 100%;
  background:
    radial-gradient(60% 70% at 8% 12%, #3b246055, transparent),
    radial-gradient(70% 60% at 90% 95%, #17456555, transparent),
    #080a1c;
}
