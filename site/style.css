@import "stet/look";

@palette { color: #9a4a26; gray: warm }

:root {
  --font-heading: "Iowan Old Style", "Palatino Linotype", Palatino, Georgia, "Liberation Serif", serif;
  --font-size: 16px;
  --radius: 8px;
  --sky: linear-gradient(#8fa3c4, #e9bfae 65%, #f7d9ac);
  --secondary: light-dark(#efe7d8, #352f29);
  --rock: #c9bca6;
  --chisel: #352b20;
}

:root, body { background: light-dark(#f7f2e9, #171411) }
h1 { font-size: 2rem }
h2 { font-family: var(--font-heading); font-size: 1.3rem }
main { overflow-wrap: anywhere }
main.flow:not(.narrow) { max-width: 76rem }
.brand { font-family: var(--font-heading); font-size: 1.15rem }

/* Letters that are cut into rock, and lit from above. */
.carved {
  color: var(--chisel);
  font-family: var(--font-heading);
  font-weight: 700;
  letter-spacing: .08em;
  text-transform: uppercase;
  text-shadow: 0 1px 0 #fff9, 0 -1px 0 #0004;
}

.mood-icon { display: inline-grid; place-items: center; flex: none; width: 2.5rem; height: 2.5rem; border-radius: 50%; color: #fff }
.mood-icon svg { width: 55%; height: 55%; color: inherit }

/* The mountainside, with a narrower column beside it. */
.with-aside { display: grid; grid-template-columns: minmax(0, 1fr) 22rem; gap: 1.5rem; align-items: start }
aside .card { --gap: .6rem }
@media (max-width: 54rem) {
  .with-aside { grid-template-columns: minmax(0, 1fr) }
  .with-aside > aside { display: contents }
  .first-on-phone { order: -1 }
}

.tiles { display: grid; grid-template-columns: repeat(auto-fill, minmax(min(18rem, 100%), 1fr)); gap: 1.5rem }
.tiles > a { color: inherit; text-decoration: none; transition: translate .15s }
.tiles > a:hover { translate: 0 -2px }

.sign-in { width: 100%; max-width: 24rem; margin-inline: auto }
.signed-out { visibility: hidden }
.sign-in-again { width: 26rem; border: 0; background: none; box-shadow: none }
.sign-in-again[open] { display: grid; gap: 1rem }
.sign-in-again > .row { order: -1 }
.sign-in-again::backdrop { background: var(--background) }
fieldset[name=code] { display: contents }
