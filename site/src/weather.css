.sheet {
  position: absolute;
  top: 60%;
  left: 50%;
  width: 130cqw;
  height: 130cqw;
  transform: translate(-50%, -50%) scaleY(var(--squash)) rotate(var(--heading));
  pointer-events: none;
}

.sheet i {
  --crossing: calc((150s + 9s * var(--variety)) / var(--mph));
  position: absolute;
  top: 100%;
  animation: blow var(--crossing) calc(var(--crossing) * var(--lag) / -97) linear infinite;
}

.gust { width: 0.18cqw; height: 11cqw; border-radius: 50%; background: linear-gradient(#fff6, #fff0) }

.leaf::before {
  content: "";
  display: block;
  width: 1cqw;
  height: 1cqw;
  border-radius: 0 80%;
  background: hsl(calc(16 + 3 * var(--variety)) 72% 46%);
  animation: tumble calc(0.7s + 0.08s * var(--variety)) ease-in-out infinite alternate;
}

@keyframes blow { to { translate: 0 -140cqw } }
@keyframes tumble { to { transform: translateX(1.4cqw) rotate(260deg) scaleX(0.5) } }

@media (prefers-reduced-motion: reduce) {
  .sheet { display: none }
}

.vane { display: flex; align-items: center; gap: 0.7rem; margin: 0; line-height: 1.25 }
.vane svg { width: 2.6rem; flex: none }
.vane circle { fill: var(--night); stroke: var(--edge); stroke-width: 1.5 }
.vane path { fill: #a9dcf5 }
.vane small { display: block; color: var(--dim) }
