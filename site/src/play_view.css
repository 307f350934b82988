/* This leaves room in the window for the title above the meadow, and the choices below it. */
.with-sidebar { --meadow-height: calc(100svh - 25rem) }
.with-sidebar.timed { --meadow-height: calc(100svh - 27rem) }
