/* It's wide enough for a finger's second tap to land a little off. */
.shield { position: fixed; width: 80px; height: 80px; translate: -50% -50%; border-radius: 50%; touch-action: none; }
