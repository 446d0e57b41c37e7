/* This leaves the tables' area as the only scroll anchor. See `is_pointer_in_area`. */
.anchored > :global(:not(.steady-area)) { overflow-anchor: none; }
