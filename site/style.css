@import "stet/look";

/* The build works out the page's colors from this one. */
@palette { color: #1d4477; gray: cool }

:root { --font-heading: "Iowan Old Style", "Palatino Linotype", Palatino, Charter, Georgia, serif; --radius: 6px }

/* Signing in */
.doorway { display: grid; grid-template-columns: 1fr 1fr; min-height: 100dvh }
.doorway > aside { display: grid; align-content: center; gap: 1.25rem; padding: clamp(1.5rem, 6vw, 6rem); background: #12294a; color: #c9d7ea; font-size: 1.1rem }
.doorway > aside svg { width: 3rem; height: 3rem; color: #e2b75c }
.doorway .name { font: 600 clamp(1.75rem, 4vw, 3rem) / 1.1 var(--font-heading); color: white }
.doorway > main { width: 100%; max-width: 27rem; margin: auto; padding: 1.5rem }
@media (max-width: 48rem) { .doorway { grid-template-columns: 1fr; align-content: start } }

.sign-in { width: 100%; max-width: 24rem; margin-inline: auto }
.signed-out { visibility: hidden }
.sign-in-again { width: 26rem; border: 0; background: none; box-shadow: none }
.sign-in-again[open] { display: grid; gap: 1rem }
.sign-in-again > .row { order: -1 }
.sign-in-again::backdrop { background: var(--background) }
fieldset[name=code] { display: contents }

/* The frame */
.me { flex-wrap: nowrap; justify-content: space-between }
.me > a { display: flex; align-items: center; gap: .5rem; min-width: 0; color: inherit; text-decoration: none; line-height: 1.25 }
.me small { display: block; color: var(--muted-foreground) }
.short-form { max-width: 36rem }
