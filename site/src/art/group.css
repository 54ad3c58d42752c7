.shadow { fill: #0002 }

.figure { stroke: var(--ink); stroke-width: 2.5; stroke-linecap: round; stroke-linejoin: round }

.pose-snore :global(.head) { transform: translateY(5px) rotate(16deg) }
.pose-sulk :global(.head) { transform: rotate(-9deg) }
.pose-clown :global(.head) { transform: rotate(8deg) }
.pose-laugh :global(.head) { transform: rotate(-7deg) }
.pose-phone :global(.head) { transform: translateY(4px) }

/* People only move on the stage. In a print, they hold the pose. */
:global(.moving) .figure { animation: 2.4s ease-in-out infinite alternate breathe }
:global(.moving) .pose-bark, :global(.moving) .pose-laugh { animation: .22s infinite alternate hop }
:global(.moving) .pose-wail { animation: .12s infinite alternate shake }
:global(.moving) .pose-clown { animation: .35s ease-in-out infinite alternate shake }
:global(.moving) .pose-sneeze { animation: 1s infinite jolt }

@keyframes breathe { to { scale: 1 1.012 } }
@keyframes hop { to { translate: 0 -5px } }
@keyframes shake { from { rotate: -1.6deg } to { rotate: 1.6deg } }
@keyframes jolt { 10% { scale: 1.06 .92 } 40% { scale: 1 } }
