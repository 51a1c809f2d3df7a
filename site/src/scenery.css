.scenery {
  position: relative;
  min-width: 0;
  overflow: hidden;
  border-radius: 16px;
  background: linear-gradient(#0d1530, #1c2b55 40%, #484a7c 68%, #b9727a 88%, #e8a070);
}

.panes { position: absolute; inset: 0; display: flex; justify-content: center }

.city { position: absolute; bottom: 0; width: 100%; height: 40% }
.far { fill: #33365f; opacity: 0.75 }
.near { fill: #161c38 }
.far-windows { fill: #ffd9a0; opacity: 0.25 }
.near-windows { fill: #ffd9a0; opacity: 0.55 }

/* The clouds and the rain each repeat, and slide by one repeat. Neither has a beat to count by. */
.clouds {
  position: absolute;
  inset: 0 0 35% -900px;
  background:
    radial-gradient(260px 60px at 280px 18%, #8592c733, transparent),
    radial-gradient(220px 46px at 660px 38%, #8592c72e, transparent),
    radial-gradient(300px 50px at 420px 64%, #b79bc22b, transparent),
    radial-gradient(200px 70px at 690px 6%, #05081866, transparent);
  background-size: 900px 100%;
  animation: drift 50s linear infinite;
}

.rain {
  position: absolute;
  inset: -240px 0 0 -240px;
  background: url(./rain.svg);
  opacity: 0.3;
  animation: fall 0.7s linear infinite;
}

.gusting { position: absolute; inset: 0; width: 100%; height: 100% }
.gusting path { fill: none; stroke: #dbe6ff; stroke-width: 2; stroke-linecap: round; vector-effect: non-scaling-stroke }

@keyframes drift { to { translate: 900px 0 } }
@keyframes fall { to { translate: 120px 240px } }

@media (prefers-reduced-motion: reduce) {
  .clouds, .rain { animation: none }
}
