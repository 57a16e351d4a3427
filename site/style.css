@import "stet/look";

/* Tomato red, as on a bistro's tablecloth. */
@palette { color: #c8442c; gray: warm }

:root {
  --radius: 0.625rem;
  --font-size: 15px;
  --font-heading: "Iowan Old Style", Charter, Georgia, serif;
  --background: light-dark(#fbf7f0, #171412);
  --tomato: #c8442c;
  --basil: #3f7d58;
  --gold: #f5b82e;
}

main { overflow-wrap: anywhere }
main.narrow { width: 100%; max-width: 36rem; margin-inline: auto; padding-inline: 1rem }
form.card { max-width: none }
label [role=combobox] { width: 100% }
h1 { font-size: clamp(1.6rem, 4vw, 2.1rem) }
h2 { font-family: var(--font-heading); font-size: 1.3rem }
dialog { text-align: start; white-space: normal }

.brand { min-width: 0; font-family: var(--font-heading); font-size: 1.1rem }
.brand img { width: 1.75rem }
.brand span { overflow: hidden; max-width: 60vw; text-overflow: ellipsis; white-space: nowrap }
.account-menu { padding-inline: 0.4rem }

/* A main column and a narrower one, which goes below it on a small screen. */
.beside { display: grid; gap: 1.5rem; grid-template-columns: minmax(0, 1fr); align-items: start }
@media (min-width: 60rem) {
  .beside { grid-template-columns: var(--beside, minmax(0, 1fr) 23rem) }
}

.today { --beside: minmax(0, 5fr) minmax(0, 6fr) }

.cloth {
  --thread: color-mix(in srgb, var(--cloth, var(--tomato)) 45%, transparent);
  background:
    repeating-linear-gradient(0deg, var(--thread) 0 12px, transparent 12px 24px),
    repeating-linear-gradient(90deg, var(--thread) 0 12px, transparent 12px 24px),
    light-dark(#fffaf2, #3a322d);
  border-radius: var(--radius);
}

.eyebrow {
  color: var(--primary-text);
  font-size: 0.75rem;
  font-weight: 600;
  letter-spacing: 0.06em;
  text-transform: uppercase;
}

.timetable { --gap: 0.5rem 1.5rem; font-weight: 600 }
.timetable > span { display: flex; align-items: center; gap: 0.5rem }
.weekdays { display: flex; flex-wrap: wrap; gap: 0.5rem 1rem }

.host-bar { padding-top: 1rem; border-top: 1px solid var(--border) }
.host-bar > p { display: flex; flex: 1 1 auto; align-items: center; gap: 0.5rem }
.review { width: 40rem }
.review h2 { outline: none }
.outdated { opacity: 0.45 }

.attendance {
  display: grid;
  grid-template-columns: max-content minmax(0, 1fr);
  gap: 0.5rem 1.25rem;
  margin: 0;
}

.attendance > * { margin: 0; font-size: inherit }
.attendance dt { color: var(--muted-foreground) }

.titled { display: grid; min-width: 0 }
.titled b { font-weight: 600 }
.titled small { color: var(--muted-foreground); font-weight: 400 }

.removed { font-size: 0.8rem; font-weight: 600 }

.stats { display: grid; grid-template-columns: repeat(3, 1fr) }

.row-buttons { display: flex; justify-content: end }
.row-buttons > button { flex: none; width: 2.25rem; margin: 0 }

.groups { padding: 0; list-style: none }
.groups a { color: inherit; text-decoration: none }
.groups a:hover { border-color: var(--primary) }

.invitation { width: 100%; max-width: 34rem; margin-inline: auto; text-align: center }
.invitation > button { margin-inline: auto }
.invitation .row { justify-content: center }
.invitation .cloth { height: 72px }

.welcome {
  display: grid;
  align-content: center;
  gap: 2rem 4rem;
  max-width: 66rem;
  min-height: 100dvh;
  margin-inline: auto;
  padding: 2rem 1rem;
}

.welcome h1 { font-size: clamp(2.2rem, 6vw, 3.5rem) }
.welcome hgroup p { margin-top: 0.75rem; font-size: 1.15rem }
@media (min-width: 60rem) {
  .welcome { grid-template-columns: minmax(0, 1fr) 23rem }
  .entrance { grid-row: span 2; align-self: center }
}

.sign-in { width: 100% }
.signed-out { visibility: hidden }
.sign-in-again { width: 26rem; border: 0; background: none; box-shadow: none }
.sign-in-again[open] { display: grid; gap: 1rem }
.sign-in-again > .row { order: -1 }
.sign-in-again::backdrop { background: var(--background) }
fieldset[name=code] { display: contents }
