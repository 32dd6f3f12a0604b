@import "stet/look";

@palette { color: #b3272d; gray: warm }

:root {
  --font-heading: Superclarendon, Rockwell, "Bookman Old Style", Georgia, "DejaVu Serif", serif;
  --paper: #f7ecd4;
  --sheet: #fffaee;
  --rule: #d9c49b;
  --faint: #6f5f4e;
  --red: #b3272d;
  --green: #1c7050;
  --gold: #f3c04d;
  --night: #1c1631;
}

/* The look's grays are warmed to suit the paper. */
.page {
  --background: var(--sheet);
  --popover: var(--sheet);
  --card: var(--sheet);
  --secondary: #efdfb9;
  --muted: #efdfb9;
  --accent: #f5e7c4;
  --row-background: var(--sheet);
  --border: var(--rule);
}

body, .page { min-height: 100dvh; background: var(--paper) }
h1, h2, h3 { font-family: var(--font-heading); font-weight: 700 }
main { max-width: 80rem; margin: 0 auto; padding: 0.75rem 1rem }

[role="tablist"] { gap: 0 1.5rem; margin: 0 }

/* Where the names don't fit on one line, each takes two, so that the space between them stays. */
[role="tab"] {
  flex-shrink: 1;
  min-height: 2.3rem;
  font-family: var(--font-heading);
  font-size: 1rem;
  font-weight: 700;
  line-height: 1.15;
  white-space: normal;
}

[role="tab"][aria-selected="true"] { color: var(--red) }
[role="tabpanel"] { margin: 0; padding-top: 0.75rem }

/* A line at the top of a screen that says what it's for. */
.lead { max-width: none; margin: 0 0 0.75rem; color: var(--faint); font-size: 0.9rem }

.sheet { padding: 0.75rem; border: 1px solid var(--rule); border-radius: 0.6rem; background: var(--sheet) }

@media (width < 36rem) {
  [role="tablist"] { justify-content: space-between; gap: 0.75rem }
  [role="tab"] { padding-inline: 0; font-size: 0.74rem }
}

/* Each performer's colors. */
.mabel { --costume: #e8609a; --trim: #ffe08a; --tights: #ffd9e6; --skin: #fbd2b4; --hair: #b8431f }
.bruno { --costume: #e0483c; --trim: #fff3d9; --tights: #efb48c; --skin: #efb48c; --hair: #33211c }
.pip { --costume: #f3b62f; --trim: #ffffff; --tights: #58a6e8; --skin: #fff6ee; --hair: #f0722a }
.odile { --costume: #9a72e0; --trim: #e9dcff; --tights: #f5eeff; --skin: #d9a074; --hair: #3d2a30 }
.kofi { --costume: #2fae7a; --trim: #fff3d9; --tights: #f0dfb4; --skin: #9a6039; --hair: #211612 }
.suki { --costume: #3f9be8; --trim: #ffe08a; --tights: #d3ecff; --skin: #f6cfa4; --hair: #39304a }
.nobody { --costume: #8d85ab; --tights: #8d85ab; --skin: #8d85ab }

/* Each tour's color in the box office. */
.tour-1 { --tour: #8cc5b2 }
.tour-2 { --tour: #4ea59c }
.tour-3 { --tour: #2f8196 }
.tour-4 { --tour: #33588f }
.tour-5 { --tour: #392f66 }

/* High contrast puts the theme's colors in place of ours, except in drawings and on whatever is
   marked as current. It also drops backgrounds, so a sheet that shows something by one has rules
   of its own for this. */
@media (forced-colors: active) {
  [role="tab"][aria-selected="true"] { color: HighlightText }

  /* The theme has a color for these already, and some of them carry a price. */
  button:disabled { opacity: 1 }
}
