.flame { transform-box: fill-box; transform-origin: bottom; animation: flicker 0.9s ease-in-out infinite alternate }

@keyframes flicker {
  to { transform: scale(0.95, 0.88) skewX(4deg) }
}
