.mug {
  position: absolute;
  bottom: 12px;
  left: 50%;
  width: min(170px, 92%);
  overflow: hidden;
  border: 1px solid var(--line);
  border-radius: 12px;
  background: #f3e6cf;
  box-shadow: 0 6px 24px #0009;
  translate: -50%;
}

svg { display: block; width: 100% }
p { padding: 5px 0; background: var(--night); color: var(--soft-ink); font-size: 14px; text-align: center }
strong { color: var(--ink); font-variant-numeric: tabular-nums }

text { fill: #7a6444; font-size: 8px; font-weight: 700; letter-spacing: 0.08em }
.desk { fill: #cfa877 }
.inside { fill: #fffaf0 }
.coffee, .puddle, .splash { fill: #5b3115 }
.foam { fill: none; stroke: #c48f56; stroke-width: 2.5 }
.china, .handle { fill: none; stroke: #2c4a8a; stroke-width: 5; stroke-linecap: round }

@media (max-width: 760px), (max-height: 560px) {
  .mug { bottom: 6px; max-width: 110px }
  p { padding: 2px 0; font-size: 11px }
}
