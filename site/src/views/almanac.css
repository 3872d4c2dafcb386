.almanac {
  --label-width: 6rem;
  position: relative;
  contain: paint;
  height: var(--console-height);
  overflow: hidden;
  border: 1px solid var(--rule);
  border-radius: var(--panel-radius);
  background: var(--panel);
  font-size: 0.75rem;
  user-select: none;
}

/* A harvest is over once it's within the leftmost 18% of the weeks, so the labels may cover that
   much. Where they need more, the weeks make room. */
.weeks { inset-block: 0; right: 0; width: min(100%, (100% - var(--label-width)) / 0.82); overflow: hidden }

.almanac > *, .weeks > * { position: absolute }
.weeks > svg { height: 100% }
polygon { fill: #ffab4a66; stroke: var(--flame); stroke-width: 2; vector-effect: non-scaling-stroke }

.now { inset-block: 0; border-left: 1px solid var(--cream) }
.now span { position: absolute; bottom: 1px; left: 0.7rem; color: var(--dim); line-height: 1 }

.now b {
  position: absolute;
  width: 14px;
  height: 14px;
  translate: -50% 50%;
  border-radius: 50%;
  background: #ffe9b0;
  box-shadow: 0 0 10px 2px var(--flame);
  transition: bottom 70ms linear;
}

.limit { inset-inline: 0; border-top: 1px dashed; color: #e3cf9e; transition: bottom 400ms }
#pond-limit { color: #7cc8ee }

/* A label is fixed to the almanac, which contains it, since it may have to stand off its line. */
.limit span {
  position: fixed;
  z-index: 1;
  left: 0.15rem;
  padding: 0 0.25rem;
  translate: 0 50%;
  border-radius: 1rem;
  background: var(--panel);
  line-height: 1.1;
}

.occasion {
  top: 0;
  display: flex;
  flex-direction: column;
  align-items: center;
  justify-content: space-between;
  padding-top: 0.25rem;
  border-radius: 0 0 8px 8px;
  color: #1d1630;
  font-weight: 700;
}

.occasion :global(svg) { width: min(1.3rem, 85%); height: 1.3rem }
.occasion span { margin-top: auto; writing-mode: vertical-rl; line-height: 1 }
.occasion small { color: inherit; font-size: inherit }
.apples { background: #a5d47f }
.cake { background: #f5b0cb }
.spoiled { background: #5a3040; color: #ffc4ba }
