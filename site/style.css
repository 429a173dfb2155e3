@import "stet/look";

/* Ochre and warm grays, as in a cut through the ground. */
@palette { color: #9a5b13; gray: warm; buttons: ink }

:root {
  --font-heading: "Iowan Old Style", "Palatino Linotype", Palatino, Georgia, "Liberation Serif", serif;
  --machine: #f2b705;
  --on-machine: #2b2100;
}

h1 { font-size: 2rem }
.brand { font-family: var(--font-heading); font-size: 1.15rem }
.brand svg { color: var(--on-machine); background: var(--machine) }
.waiting-count { color: var(--on-machine); background: var(--machine) }
.account { height: auto; text-align: start; line-height: 1.2 }
.account small { display: block; color: var(--muted-foreground); font-weight: 400 }

main > .alert { max-width: none }
.refusal { width: min(28rem, 100% - 2rem); margin: 15vh auto }

/* The bar has no room for every word on a tablet. */
@media (width < 70rem) { .account .who { display: none } }
@media (40rem <= width < 60rem) { .brand span { display: none } }

.form-dialog { width: 30rem }
.form-dialog > h2 { margin-block-end: 1rem }
.short-form { max-width: 28rem }

.advice { display: flex; flex-direction: column }
.advice > p, .doorway > header p { margin-block: 0 }
.advice h2 { display: flex; align-items: start; gap: 0.5rem; font-size: 1.1rem; overflow-wrap: anywhere }
.advice h2 svg { flex: none; margin-top: 0.1rem; color: var(--primary-text) }
.advice > footer { justify-content: start; margin-top: auto }

/* The way in has the strata of a trench's wall beside it. */
.doorway { display: grid; grid-template-columns: repeat(auto-fit, minmax(min(24rem, 100%), 1fr)); min-height: 100dvh }
.doorway > header {
  display: grid; align-content: center; gap: 1rem; padding: 3rem clamp(1.5rem, 6vw, 6rem) 9rem;
  color: #fbf3e4; font-size: 1.15rem;
  background: linear-gradient(174deg, #33261b 0 70%, #5b3d22 0 76%, #8a5a2b 0 79%, #6e4a28 0 86%, #c0904f 0 89%, #9c6b35 0 95%, #d9b67c 0);
}
.doorway > header svg { width: 3rem; height: 3rem; color: var(--machine) }
.doorway .name { font: 600 clamp(2rem, 4vw, 3.25rem) / 1.1 var(--font-heading) }
.doorway > main { width: 100%; max-width: 27rem; margin: auto; padding: 1.5rem }

.sign-in { width: 100%; max-width: 24rem; margin-inline: auto }
.signed-out { visibility: hidden }
.sign-in-again { width: 26rem; border: 0; background: none; box-shadow: none }
.sign-in-again[open] { display: grid; gap: 1rem }
.sign-in-again > .row { order: -1 }
.sign-in-again::backdrop { background: var(--background) }
fieldset[name=code] { display: contents }
