@import "stet/look";

@palette { color: #1d6b45; gray: warm }

/* The guide is read on a phone, at arm's length, so everything is a little larger than usual. */
:root {
  --font-size: 16px;
  --radius: .6rem;
  --wash: color-mix(in srgb, var(--primary) 9%, var(--card));
}

.item-name { display: inline-flex; align-items: center; gap: .6rem; font-weight: 500 }

.sign-in { width: 100%; max-width: 24rem; margin-inline: auto }
.signed-out { visibility: hidden }
.sign-in-again { width: 26rem; border: 0; background: none; box-shadow: none }
.sign-in-again[open] { display: grid; gap: 1rem }
.sign-in-again > .row { order: -1 }
.sign-in-again::backdrop { background: var(--background) }
fieldset[name=code] { display: contents }
