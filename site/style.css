@import "stet/look";

/* Lapis on limestone. The build works out the rest of the page's colors from these. */
@palette { color: #23478f; gray: warm }

:root {
  --font-heading: "Iowan Old Style", "Palatino Linotype", Palatino, Georgia, "Liberation Serif", serif;
  --radius: 6px;
  --gold: light-dark(#a9781c, #d9ae5a);
  --limestone: light-dark(#faf6ec, #1b1a17);
}

body { background: var(--limestone) }
h1, h2, .brand { font-family: var(--font-heading) }
h1 { font-size: 2rem }
h2 { font-size: 1.3rem }
.brand { font-size: 1.2rem }
.shell > header { background: var(--card); border-bottom: 2px solid var(--gold) }
.account { display: flex; text-decoration: none }

/* Small parts */
.under { display: block; color: var(--muted-foreground); font-weight: normal }
.field { display: grid; gap: 0.375rem }
.short-form { max-width: 28rem }
.row-buttons { display: flex; justify-content: end; gap: 0.125rem }

/* The bar at its end stands for the knot in a cartouche's rope. */
.cartouche {
  position: relative;
  display: inline-block;
  margin-inline-end: 0.1em;
  padding: 0.08em 0.7em;
  border: 0.07em solid var(--gold);
  border-radius: 1em;
  font-family: var(--font-heading);
}
.cartouche::after {
  content: "";
  position: absolute;
  inset-block: 0;
  inset-inline-end: -0.16em;
  border-inline-end: 0.1em solid var(--gold);
}

/* Signing in */
.sign-in { width: 100%; max-width: 24rem; margin: 8vh auto 0 }
.sign-in > hgroup, .sign-in > p { display: grid; gap: 0.75rem; text-align: center }
.signed-out { visibility: hidden }
.sign-in-again { width: 26rem; border: 0; background: none; box-shadow: none }
.sign-in-again[open] { display: grid; gap: 1rem }
.sign-in-again > .row { order: -1 }
.sign-in-again::backdrop { background: var(--limestone) }
