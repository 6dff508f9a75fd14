@import "stet/look";

/* The app is used outdoors at night, so it is dark everywhere but on paper. */
@palette { color: #f3c06b; gray: cool }

:root {
  --font-heading: "Iowan Old Style", "Palatino Linotype", Palatino, Georgia, serif;
  --font-size: 15px;
  --radius: 10px;
  --starlight: light-dark(#8a5a00, #f3c06b);
  --background: light-dark(#fff, #0d1124);
  --sidebar: light-dark(#fff, #090c1b);
  --card: light-dark(#fff, #141a33);
  --popover: light-dark(#fff, #191f3b);
  --muted: light-dark(#fff, #1c2340);
  --secondary: light-dark(#fff, #222a4b);
  --accent: light-dark(#fff, #262d4f);
  --border: light-dark(#ddd, #272f52);
}

body {
  min-height: 100dvh;
  background: linear-gradient(transparent 55%, #2a1c3680) fixed, var(--background);
}

h1, h2, h3 { font-family: var(--font-heading); font-weight: 500; letter-spacing: 0 }
h1 { font-size: 2.2rem }
h2 { font-size: 1.5rem }
h3 { font-size: 1.35rem }
:is(h2, h3) > a { color: inherit; text-decoration: none }
:is(h2, h3) > a:hover { color: var(--starlight) }
.brand { font-family: var(--font-heading) }
main section { border-top: 1px solid var(--border) }

.cards {
  display: grid;
  grid-template-columns: repeat(auto-fill, minmax(min(19rem, 100%), 1fr));
  gap: 1rem;
  padding: 0;
  list-style: none;
}

.eyebrow + * { margin: 0.2rem 0 0 }

.eyebrow {
  margin: 0;
  display: flex;
  gap: 0.4em;
  align-items: center;
  color: var(--muted-foreground);
  font-size: 0.75rem;
  letter-spacing: 0.08em;
  text-transform: uppercase;
}

.directions { max-width: 44rem; color: var(--muted-foreground); white-space: pre-line }
.excerpt { display: -webkit-box; min-height: 2lh; overflow: hidden; -webkit-box-orient: vertical; -webkit-line-clamp: 2 }
.tally { display: flex; gap: 1.75rem }
.tally dt { color: var(--muted-foreground); font-size: 0.8rem }
.tally dd { margin: 0; font-size: 1.25rem }
.short-form { max-width: 30rem }
.guest-actions { flex-wrap: nowrap }

/* A name or a spot can be one long word, which would push a row's buttons out of sight. */
h1, h2, h3, p, bdi, td.wrap { overflow-wrap: anywhere }

/* The look would keep these to one line. */
.list > li > div > *, .learned a { max-width: 100%; white-space: normal; overflow-wrap: anywhere }

/* Signing in */
.sign-in { width: 100%; max-width: 24rem; margin-inline: auto }
.signed-out { visibility: hidden }
.sign-in-again { width: 26rem; border: 0; background: none; box-shadow: none }
.sign-in-again[open] { display: grid; gap: 1rem }
.sign-in-again > .row { order: -1 }
.sign-in-again::backdrop { background: var(--background) }
fieldset[name=code] { display: contents }
