.almanac {
  position: relative;
  height: var(--console-height);
  overflow: hidden;
  border: 1px solid var(--rule);
  border-radius: var(--panel-radius);
  background: var(--panel);
  font-size: 0.75rem;
  user-select: none;
}

.almanac > * { position: absolute }
.almanac > svg { height: 100% }
polygon { fill: #ffab4a66; stroke: var(--flame); stroke-width: 2; vector-effect: non-scaling-stroke }

.now { inset-block: 0; border-left: 1px solid var(--cream) }
.now span { position: absolute; bottom: 0; left: 0.7rem; color: var(--dim) }

.now b {
  position: absolute;
  width: 14px;
  height: 14px;
  translate: -50% 50%;
  border-radius: 50%;
  background: #ffe9b0;
  box-shadow: 0 0 10px 2px var(--flame);
  transition: bottom 70ms linear;
}

.limit { inset-inline: 0; border-top: 1px dashed; color: #e3cf9e; transition: bottom 400ms }
.limit span { position: absolute; z-index: 1; top: -0.6rem; left: 0.3rem; padding: 0 0.4rem; border-radius: 1rem; background: var(--panel) }
#pond-limit { color: #7cc8ee }
#pond-limit span { left: auto; right: 0.3rem }

.occasion {
  top: 0;
  display: flex;
  flex-direction: column;
  align-items: center;
  justify-content: space-between;
  padding-top: 0.25rem;
  border-radius: 0 0 8px 8px;
  color: #1d1630;
  font-weight: 700;
}

.occasion :global(svg) { width: min(1.3rem, 85%); height: 1.3rem }
.occasion span { margin-top: auto; writing-mode: vertical-rl; line-height: 1 }
.occasion small { color: inherit; font-size: inherit }
.apples { background: #a5d47f }
.cake { background: #f5b0cb }
.spoiled { background: #5a3040; color: #ffc4ba }
