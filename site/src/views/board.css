.board { display: block; width: 100%; margin-inline: auto; touch-action: none; user-select: none }

/* The whole figure stays in view on a short screen, as long as it can still be read. */
@media screen {
  .board { max-width: max(38rem, (100dvh - 11rem) * 780 / 640) }
}

.can-grab { cursor: grab }
.dragging { cursor: grabbing }

.handles-demand { color: #1d56c4 }
.handles-supply { color: #b85c00 }

.corner { fill: white; stroke: currentColor; stroke-width: 2.5; transition: r 100ms }
.corner:hover { r: 9.5px }
.corner.selected { fill: currentColor }
.corner:focus, .bend:focus:not(:focus-visible) { outline: none }
.corner:focus-visible { stroke-width: 12; stroke-opacity: 0.3 }

.bend {
  fill: white;
  stroke: currentColor;
  stroke-width: 1.3;
  opacity: 0;
  transition: opacity 150ms;
}

.board:hover:not(.dragging) .bend, .bend:focus-visible { opacity: 1 }

/* A finger can't hover, and mustn't tap a + that it can't see. */
@media (any-pointer: coarse) {
  .board:not(.dragging) .bend { opacity: 1 }
}

.policy-handle { fill: #5b34b8; stroke: white; stroke-width: 1.8; stroke-linejoin: round }
.stem { stroke: #5b34b8; stroke-width: 1.5; stroke-dasharray: 2 3 }
.arrows { fill: none; stroke-linecap: round }

.hint {
  display: flex;
  flex-wrap: wrap;
  align-items: center;
  justify-content: center;
  gap: 0.25rem 0.75rem;
  min-height: 2rem;
  text-align: center;
}

@media print {
  .handles { visibility: hidden }
}
