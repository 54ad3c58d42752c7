@import "stet/look";

@palette { color: #c8402a; gray: warm }

:root {
  --ink: #33261f;
  --faded-ink: #6f5e52;
  --paper: #f6ecdb;
  --print: #fffcf5;
  --rule: #e6d8c1;
  --gold: #ffcf3f;
  --good: #22794a;
  --red: #c8402a; /* The title and the hearts. @palette, above, takes no variable, so keep the two alike. */
  --bright-red: #d8432a; /* The camera's button, and the run that it starts. */
  --dark-red: #86220f; /* That button's shadow and its pressed face, and the warning. */

  /* The size of one unit of the stage's drawing. A short window gets a smaller stage. */
  --unit: clamp(.053rem, (100dvh - 26rem) / 306, .066rem);
  --radius: 10px;
  --font-heading: "Iowan Old Style", "Palatino Linotype", Palatino, Georgia, serif;
}

html, body { background: var(--paper) }

.app { max-width: 88rem; margin: 0 auto; padding: 0 clamp(.4rem, 1.6vw, 1.25rem) 1rem; background: none; color: var(--ink) }

/* The stage, the cards and the chart all have this width, so each relative has one column. */
.lanes { width: min(100%, var(--drawing-width) * var(--unit)); margin-inline: auto }

/* An act has the same color in a bubble, on a card and in the chart. The good ones are yellow. */
.act-bump { --act: #33261f }
.act-sneeze { --act: #1f7f7a }
.act-snore { --act: #5b56b5 }
.act-bark { --act: #9a5424 }
.act-wail { --act: #2b72c0 }
.act-shush { --act: #b23a48 }
.act-clown { --act: #a63f98 }
.act-blink { --act: #6b7280 }
.act-phone { --act: #4c6272 }
.act-sulk { --act: #66702f }
.act-laugh { --act: #ffd60a; --on-act: var(--ink) }
.act-smile { --act: #ffe56b; --on-act: var(--ink) }

@media (prefers-reduced-motion: reduce) {
  *, ::before, ::after { animation: none !important; transition: none !important }
}
