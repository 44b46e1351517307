@import "stet/look";

@palette { color: #1d6b45; gray: warm }

/* The guide is read on a phone, at arm's length, so everything is a little larger than usual. */
:root {
  --font-size: 16px;
  --radius: .6rem;
  --ask: light-dark(#7a4a00, #ffcf70);
  --ask-wash: light-dark(#fdeec9, #43320f);
  --wash: color-mix(in srgb, var(--primary) 9%, var(--card));
}

.item-name {
  display: inline-flex;
  vertical-align: middle;
  align-items: center;
  gap: .6rem;
  color: inherit;
  font-weight: 500;
  text-decoration: none;
}

.item-name:hover { text-decoration: underline }

.signed-out { visibility: hidden }
.columns { align-items: start }
.slim { max-width: 30rem }

.cards {
  display: grid;
  grid-template-columns: repeat(auto-fill, minmax(min(19rem, 100%), 1fr));
  gap: 1rem;
  padding: 0;
  list-style: none;
}

/* A link that makes its whole card a target, which suits a thumb in a glove. */
.card:has(.covering) { position: relative }
.card:has(.covering:hover) { border-color: var(--primary) }
.covering { color: inherit; text-decoration: none }
.covering::after { content: ""; position: absolute; inset: 0 }

.set-aside {
  border: 1px dashed var(--ask);
  background: color-mix(in srgb, var(--ask-wash) 45%, var(--card));
}

.with-aside {
  display: grid;
  grid-template-columns: minmax(0, 1fr);
  gap: 1.5rem;
  align-items: start;
}

@media (width > 62rem) { .with-aside { grid-template-columns: minmax(0, 1fr) 24rem } }

.uploads:not(:has(li)) { display: none }
h1, h2, hgroup p, .item-name, .list li, .card, dialog, .toast { overflow-wrap: anywhere }

/* One that's opened from a table's cell would otherwise keep its words on one line. */
dialog { white-space: normal }

/* Above a phone's bar of links, and not over it. */
@media (width < 48rem) { .toasts { --toasts-inset: auto 1rem 5rem auto } }

/* A row's name is never squeezed. Whatever doesn't fit beside it goes on the next line. */
.list li { flex-wrap: wrap; justify-content: end }
.list li > div { flex: 1 1 auto }

/* The look keeps these on one line, which would cut a name or a refusal short. */
.list li :is(small, .field-error) { white-space: normal }
.floating-panel button { height: auto; white-space: normal; overflow-wrap: anywhere }

/* In a table, an item's name has room for its longest word, if the screen does. */
td:has(> .item-name) { min-width: min-content }
td .item-name span { max-width: min(14rem, 100vw - 7.5rem); overflow-wrap: break-word }
td.card-top { margin-inline-start: auto }
