@import "stet/look";

/* The blue of a site plan, on paper that's a little warm. */
@palette { color: #1f4e8c; gray: warm }

:root { --font-heading: "Iowan Old Style", Charter, "Bitstream Charter", Cambria, Georgia, serif }

.narrow-form { max-width: 28rem }

/* Signing in */
.welcome {
  display: grid;
  grid-template-columns: repeat(auto-fit, minmax(min(20rem, 100%), 1fr));
  align-content: center;
  align-items: center;
  gap: 2rem 4rem;
  max-width: 62rem;
  min-height: 100dvh;
  margin-inline: auto;
  padding: 1.5rem;
}
.welcome h1 { font-size: clamp(1.75rem, 4vw, 2.6rem); line-height: 1.15 }
.welcome .brand { display: flex; align-items: center; gap: 0.5rem; font-weight: 600; color: var(--primary-text) }
.welcome ol { display: grid; gap: 0.6rem; font-size: 1.05rem; color: var(--muted-foreground) }
.welcome b { color: var(--foreground) }
.sign-in { width: 100%; max-width: 24rem; margin-inline: auto }
.signed-out { visibility: hidden }
.sign-in-again { width: 26rem; border: 0; background: none; box-shadow: none }
.sign-in-again[open] { display: grid; gap: 1rem }
.sign-in-again > .row { order: -1 }
.sign-in-again::backdrop { background: var(--background) }
fieldset[name=code] { display: contents }
