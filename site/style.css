@import "stet/look";
@import "./styles/page.css";
@import "./styles/timeline.css";
@import "./styles/presses.css";
@import "./styles/nights.css";
@import "./styles/plan.css";
@import "./styles/painting.css";
@import "./styles/verdict.css";
@import "./styles/advice.css";
@import "./styles/week.css";
@import "./styles/curves.css";
@import "./styles/night_table.css";
@import "./styles/dialogs.css";

@palette { color: #8d8cf0 }

/* The page is always dark, since it will be read at three in the morning. */
:root {
  color-scheme: dark;
  --font-heading: "Iowan Old Style", "Palatino Linotype", Palatino, Georgia, "Liberation Serif", serif;
  --radius: 10px;

  --sky: #0e1126;
  --panel: #161a36;
  --track: #1e2346;
  --rule: #2d335e;
  --quiet: #a3a8cf;

  /* Stet's own buttons, dialogs and tables are given the same night sky. */
  --background: var(--panel);
  --card: var(--panel);
  --popover: light-dark(white, #1b2042);
  --muted: var(--track);
  --secondary: var(--rule);
  --input: light-dark(#6b72ad, #858cc2);
  --accent: light-dark(#eceefb, #252a52);
  --border: var(--rule);
  --muted-foreground: var(--quiet);

  /* Amber and blue can be told apart with any kind of color blindness. */
  --first: #f7b955;
  --second: #6cbcff;
  --awake: #8570d0;
  --feeding: #fbf6ea;
  --uncovered: #ff5d7a;
  --warning-text: #ff9aac;
}

.first { --adult: var(--first); }
.second { --adult: var(--second); }
