@import "stet/look";

@palette { color: #1d6b45; gray: warm }

/* The guide is read on a phone, at arm's length, so everything is a little larger than usual. */
:root {
  --font-size: 16px;
  --radius: .6rem;
  --ask: light-dark(#7a4a00, #ffcf70);
  --ask-wash: light-dark(#fdeec9, #43320f);
  --wash: color-mix(in srgb, var(--primary) 9%, var(--card));
}

.item-name {
  display: inline-flex;
  vertical-align: middle;
  align-items: center;
  gap: .6rem;
  color: inherit;
  font-weight: 500;
  text-decoration: none;
}

.item-name:hover { text-decoration: underline }

.signed-out { visibility: hidden }
.columns { align-items: start }
.slim { max-width: 30rem }

.cards {
  display: grid;
  grid-template-columns: repeat(auto-fill, minmax(min(19rem, 100%), 1fr));
  gap: 1rem;
  padding: 0;
  list-style: none;
}

/* A link that makes its whole card a target, which suits a thumb in a glove. */
.card:has(.covering) { position: relative }
.card:has(.covering:hover) { border-color: var(--primary) }
.covering { color: inherit; text-decoration: none }
.covering::after { content: ""; position: absolute; inset: 0 }

.set-aside {
  border: 1px dashed var(--ask);
  background: color-mix(in srgb, var(--ask-wash) 45%, var(--card));
}

.with-aside {
  display: grid;
  grid-template-columns: minmax(0, 1fr);
  gap: 1.5rem;
  align-items: start;
}

@media (width > 62rem) { .with-aside { grid-template-columns: minmax(0, 1fr) 24rem } }

.uploads:not(:has(li)) { display: none }
h1, h2, hgroup p, .item-name, .list li, .card { overflow-wrap: anywhere }

/* The look keeps a list's small print on one line, which would cut a refusal short. */
.list li .field-error { white-space: normal }
