.trip { width: min(100%, var(--scene-height) * 34 / 26); margin: auto; border-radius: 14px; background: var(--grass) }
.tuft { fill: none; stroke: #8fae68; stroke-width: 0.09 }
.daisies { stroke: #fffbe8; stroke-width: 0.24 }
.drawn { fill: none; stroke: #fff; stroke-width: 0.11; stroke-dasharray: 0.3 0.3 }

.unwrapping { fill: #3f7fbb; stroke: #1e4670; stroke-width: 0.2; animation: blow-away 1.1s 0.5s forwards ease-in }
.crashed { animation: shake 0.12s 3 }
.burst { fill: var(--gold); stroke: var(--harm); stroke-width: 0.14; animation: burst 0.3s }
.confetti { opacity: 0; animation: scatter 2.2s ease-out }

@keyframes blow-away { to { translate: -9px -12px; rotate: -70deg; scale: 1.8; opacity: 0 } }
@keyframes shake { 50% { translate: 6px -3px } }
@keyframes burst { from { scale: 3 } }

@keyframes scatter {
  from, 70% { opacity: 1 }
  to { translate: 11px 0; rotate: 400deg }
}
