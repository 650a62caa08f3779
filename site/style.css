@import "stet/look";

@palette { color: #27567f; gray: warm }

/* Amber is always noise that a home hears, and blue is always the home's own work. */
:root {
  --radius: 10px;
  --noise: var(--warning-mark);
  --noise-soft: var(--warning-soft);
  --noise-ink: var(--warning);
}

.brand svg { color: #ffd58a }
.flow > :is(.stats, hgroup) { padding-bottom: .75rem }
.account-link { display: flex; align-items: center; gap: .5rem; color: inherit; text-decoration: none }
.short-form { max-width: 36rem }
.hint { display: block; margin-top: .35rem; color: var(--muted-foreground) }
.field-row { display: grid; grid-auto-flow: column; grid-auto-columns: minmax(0, 1fr); gap: 1rem }
.labeled { display: grid; gap: .35rem }
.overloads { --gap: .4rem }
.detail { display: block; overflow-wrap: anywhere }
.detail:not(.danger) { color: var(--muted-foreground) }
.choices { display: flex; flex-flow: row wrap; gap: .5rem 1.25rem }

.lobby { display: grid; min-height: 100dvh; align-content: start }
.lobby > aside { display: grid; gap: 1rem; align-content: center; padding: 1.5rem; background: #1b3a57; color: #dbe7f2 }
.lobby > aside p { margin: 0; max-width: 30rem }
.lobby .brand { display: flex; align-items: center; gap: .5rem; color: #fff; font-weight: 600 }
.lobby .motto { color: #fff; font-size: clamp(1.5rem, 3.6vw, 2.9rem); font-weight: 700; line-height: 1.12; letter-spacing: -.02em }
@media (min-width: 52rem) {
  .lobby { grid-template-columns: 1fr 1fr; align-content: stretch }
  .lobby > aside { padding: 4rem }
  .lobby > main { align-self: center }
}

.sign-in { width: 100%; max-width: 24rem; margin-inline: auto }
.signed-out { visibility: hidden }
.sign-in-again { width: 26rem; border: 0; background: none; box-shadow: none }
.sign-in-again[open] { display: grid; gap: 1rem }
.sign-in-again > .row { order: -1 }
.sign-in-again::backdrop { background: var(--background) }
fieldset[name=code] { display: contents }

/* The planner and its card, for booking and for moving. */
.planner { display: grid; grid-template-columns: minmax(0, 1fr); gap: 2rem; align-items: start }
@media (min-width: 60rem) { .planner { grid-template-columns: minmax(0, 1fr) 21rem } }

/* A day, in the calendar and in the planner. */
.day { display: grid; grid-template-columns: minmax(0, 1fr); gap: 3px; align-content: start; min-height: 4.75rem; padding: .35rem; border: 1px solid var(--border); border-radius: 8px; background: var(--card) }
.day.closed { background: repeating-linear-gradient(135deg, var(--muted) 0 3px, var(--card) 2px 8px) }
.day.noisy { border-color: color-mix(in srgb, var(--noise) 55%, transparent); background: var(--noise-soft) }
.day > .muted { padding-inline: .25rem; font-size: .75rem }
.day.past { opacity: .5 }
.job { display: flex; align-items: center; gap: .25rem; padding: .05rem .25rem; border-radius: 5px; color: var(--noise-ink); font-size: .8rem }
.job > span { overflow: hidden; text-overflow: ellipsis; white-space: nowrap }
.job:has(small) { flex-wrap: wrap; row-gap: 0 }
.job:has(small) > span { flex: 1 }
.job small { flex-basis: 100%; color: var(--foreground); font-size: inherit; overflow-wrap: anywhere }
.job.own { background: var(--primary); color: var(--primary-foreground) }
.job.own small { color: inherit }
.list small { overflow-wrap: anywhere; white-space: normal }
.list .date { flex: none; align-self: start; width: 6.25rem; font-weight: 600 }

@media (max-width: 48rem) {
  .day { min-height: 3.5rem; padding: .15rem .1rem }
  .job { gap: .1rem; padding-inline: .1rem; font-size: .7rem }
  .job small { font-size: min(.7rem, 2.4vw) }
}
