@import "stet/look";

@palette { color: #1d6b45; gray: warm }

/* The guide is read on a phone, at arm's length, so everything is a little larger than usual. */
:root {
  --font-size: 16px;
  --radius: .6rem;
  --wash: color-mix(in srgb, var(--primary) 9%, var(--card));
}

.item-name { display: inline-flex; align-items: center; gap: .6rem; font-weight: 500 }

.signed-out { visibility: hidden }
.slim { max-width: 30rem }
