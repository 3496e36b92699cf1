@import "stet/look";

@palette { color: #8a3b52; gray: warm }

:root {
  --radius: 10px;
  --font-heading: "Iowan Old Style", "Palatino Linotype", Palatino, Charter, Georgia, serif;
}

h1, h2, h3 { overflow-wrap: anywhere }

/* On a session's screens, a name, a title or a note may have no spaces, and mustn't widen what it's in. */
body:has(.session-nav), .toast { overflow-wrap: anywhere }

main > form.card { max-width: 30rem }
form footer [role=status] { order: -1; flex: 1 }
form footer [role=status].long { flex-basis: 100%; max-height: 9rem; overflow-y: auto }

/* These are spaced by their grids, so they don't need the margins that the look gives to prose. */
:is(.stage, .cues > div, .free-to-go, .shot-card, .request-line, .session-card, .session-group) > * { margin-block: 0 }

.account-link { display: flex; align-items: center; gap: 0.5rem; color: inherit; text-decoration: none }
.field-pair { display: grid; grid-template-columns: repeat(auto-fit, minmax(9rem, 1fr)); gap: 1rem }
.labeled { display: grid; gap: 0.375rem; align-content: start }
.count { color: var(--muted-foreground); font: 400 0.9rem var(--font-sans) }
.eyebrow { color: var(--muted-foreground); font: 600 0.75rem var(--font-sans); letter-spacing: 0.07em; text-transform: uppercase }
.title-line { display: flex; flex-wrap: wrap; align-items: center; gap: 0.15rem 0.5rem }
.grow { flex: 1; min-width: 0 }

/* A list whose rows never wrap, so that their buttons line up. */
.rows { list-style: none; margin: 0; padding: 0 }
.rows > li { display: flex; align-items: center; gap: 0.25rem; margin: 0; padding-block: 0.45rem; border-bottom: 1px solid var(--border) }
.rows > li:last-child { border-bottom: 0 }
.rows .avatar { margin-inline-end: 0.5rem }
.rows small { display: block; color: var(--muted-foreground) }

/* The plan */
.plan { display: grid; gap: 2rem 3rem; align-items: start }
@media (min-width: 56rem) { .plan { grid-template-columns: 2fr 3fr } }
.plan > section { --gap: 0.75rem }
.plan > section > header { min-height: 2.25rem }
.plan .empty { max-width: none; border: 1px dashed var(--input); border-radius: 1rem }
.shot-card { display: grid; gap: 0.4rem; padding: 0.6rem 0.75rem 0.9rem 1rem }
.request-line { display: flex; align-items: center; gap: 0.25rem; min-height: 2.25rem }
.request-line h3 { font: 600 1.1rem var(--font-heading) }

/* Names */
.tags { display: flex; flex-wrap: wrap; gap: 0.35em; list-style: none; margin: 0; padding: 0; font-size: 0.875rem }
.tags li { display: flex; align-items: center; gap: 0.3em; margin: 0; padding: 0.15em 0.7em; border-radius: 1em; background: var(--secondary) }
.tags svg { width: 0.95em; height: 0.95em; color: var(--warning) }

.absence { margin: 0; color: var(--warning); font-size: 0.875rem }
.request-line .badge { max-width: 50%; white-space: normal }
.request-line + .absence { margin-top: -0.5rem }

/* Choosing who is in a photograph */
dialog.roomy { width: 42rem }
.picker { display: flex; flex-wrap: wrap; gap: 0.4rem }
.picker > .row { width: 100% }
.tick { padding: 0.4rem 0.75rem; border: 1px solid var(--border); border-radius: 2rem; cursor: pointer }
.tick:has(:checked) { border-color: var(--primary); background: var(--selected) }
/* The links between a session's screens */
.session-header { flex-wrap: nowrap; margin-bottom: 0 }
.session-nav { display: flex; margin-block: 0.5rem 1.5rem; gap: clamp(1rem, 4vw, 2rem); border-bottom: 1px solid var(--border) }
.session-nav a { display: flex; align-items: center; gap: 0.4rem; margin-bottom: -1px; padding-block: 0.6rem; border-bottom: 2px solid transparent; color: var(--muted-foreground); font-weight: 500; text-decoration: none }
.session-nav a[aria-current] { border-color: var(--primary); color: var(--primary-text) }
.session-nav svg { width: 1.1em; height: 1.1em }

.step-in .tags li { background: var(--success-soft); color: var(--success); font-weight: 600 }
.step-out .tags li { background: none; outline: 1px dashed var(--input); outline-offset: -1px; color: var(--muted-foreground) }

/* The running order */
.stats { grid-template-columns: repeat(3, 1fr) }
.stats > div { border: 0; padding-top: 0 }
.running-order { list-style: none; padding: 0 }
.running-order > li { display: grid; grid-template-columns: 4.5rem 2fr 3fr; gap: 0.5rem 1.25rem; margin: 0; padding-block: 1rem; border-top: 1px solid var(--border); break-inside: avoid }
.running-order h3 { font: 600 1.15rem var(--font-heading) }
.place b { display: block; color: var(--primary-text); font: 600 1.5rem/1 var(--font-heading) }
.place time { color: var(--muted-foreground); font-size: 0.8rem }
.moves { display: grid; gap: 0.35rem; align-content: start; margin: 0 }
.moves > div { display: grid; grid-template-columns: 3rem 1fr; align-items: baseline }
.moves dd { margin: 0 }
@media (max-width: 40rem) {
  .running-order > li { grid-template-columns: 4rem 1fr; column-gap: 0.5rem }
  .moves { grid-column: 1 / -1 }
}
@media print { .screen-only, .session-nav { display: none } }
/* At the studio */
.studio { display: grid; grid-template-columns: minmax(0, 1fr); gap: 1.5rem; align-items: start }
.studio .alert { max-width: none }
.studio > .stack { --gap: 0.75rem }
@media (min-width: 56rem) {
  .studio { grid-template-columns: minmax(0, 1fr) 21rem; grid-template-rows: auto 1fr }
  .arrivals { grid-area: 1 / 2 / 3 }
}

/* The next shot stands against a lit studio backdrop. */
.stage { display: grid; gap: 1.1rem; padding: clamp(1rem, 3vw, 1.75rem); border-radius: 1rem; background: radial-gradient(120% 110% at 25% 0%, #58303c, #24181c 70%); color: var(--foreground) }
.stage h2 { font: 600 clamp(1.6rem, 4vw, 2.4rem)/1.15 var(--font-heading) }
.stage hgroup p { margin-top: 0.35rem; color: #e4cfd5; font-size: 1rem }
.stage hgroup .absence { color: #ffc9a3; font-weight: 600 }
.stage progress { width: 6rem }
.cues { display: grid; gap: 0.5rem }
.cues > div { display: grid; grid-template-columns: 7rem 1fr; gap: 0.4rem; align-items: center; min-height: 3.4rem; padding: 0.6rem 0.9rem; border-radius: var(--radius); background: #ffffff0d }
.cues h3 { display: flex; align-items: center; gap: 0.4rem }
.cues h3 svg { width: 1rem; height: 1rem }
.cues .tags { font-size: 1.1rem }
.cues .tags svg { color: inherit }
.cues .step-in h3 { color: #a8e6bd }
.cues .step-in .tags li { background: #a8e6bd; color: #0d3019 }
.cues .stay .tags li { background: #ffffff24 }
.cues .step-out h3, .cues .step-out .tags li { color: #ffc9a3; outline-color: currentColor }
.notes { display: flex; flex-wrap: wrap; gap: 0.25rem 1.25rem; list-style: none; margin: 0; padding: 0; color: #e4cfd5 }
.notes li { margin: 0 }
.notes:empty, .stage footer:empty { display: none }
.last-shot { flex: 1 1 14rem; color: #a8e6bd; font-size: 1rem }
.shutter { min-height: 3.25rem; padding-inline: 1.75rem; border-radius: 2rem; background: #fff6ee; color: #3a1d26; font-size: 1.05rem; font-weight: 600 }
.shutter:hover { background: #ffe3cb }
@media (max-width: 40rem) {
  .cues > div { grid-template-columns: 1fr }
  .shutter { width: 100% }
}

.free-to-go { display: grid; gap: 0.6rem; padding: 1rem 1.25rem; border: 1px solid var(--border); border-radius: 1rem }
.free-to-go.has-people { border-color: var(--success-mark); background: var(--success-soft) }
.free-to-go ul { display: flex; flex-wrap: wrap; gap: 0.5rem; list-style: none; margin: 0; padding: 0 }
.free-to-go li { display: flex; align-items: center; gap: 0.75rem; margin: 0; padding: 0.4rem 0.75rem; border-radius: var(--radius); background: var(--card); font-size: 1rem }

.arrivals { --gap: 0.9rem }
.arrivals .rows > li, .arrivals label { align-items: center; gap: 0.75rem }
.arrivals label { cursor: pointer }
.arrivals [type=checkbox], .arrivals li > svg { flex: none; width: 1.35rem; height: 1.35rem }
.arrivals .is-here > svg { color: var(--success) }
.arrivals .is-expected > svg, .arrivals :is(.is-sent_home, .is-left_out) { color: var(--muted-foreground) }
.queue small.waiting { color: var(--warning) }

/* The first screen */
.session-group { --gap: 0.6rem }
.session-group + .session-group { margin-top: 2rem }
.session-cards { display: grid; grid-template-columns: repeat(auto-fill, minmax(min(20rem, 100%), 1fr)); gap: 1rem }
.session-card { display: grid; gap: 0.5rem; color: inherit; text-decoration: none }
.session-card:hover { border-color: var(--primary) }
.session-card h3 { font: 600 1.35rem var(--font-heading) }

/* Signing in */
.welcome { display: grid; gap: 1.5rem 3rem; align-content: center; align-items: center; max-width: 64rem; min-height: 100dvh; margin-inline: auto; padding: 1rem }
@media (min-width: 56rem) { .welcome { grid-template-columns: 3fr 2fr } }
.welcome .stage { padding: clamp(1.25rem, 4vw, 2.5rem); padding-bottom: 0; font-size: 1.1rem }
.welcome .stage h1 { font-size: clamp(1.6rem, 4vw, 2.4rem) }
.portrait { width: 100%; fill: #c98a9b; stroke: #24181c; stroke-width: 2 }
.portrait g:nth-child(even) { fill: #e9c6c0 }
.portrait g:nth-child(n + 6) { fill: #ffe3cb }
.portrait g:nth-child(8) { fill: #a8e6bd }
.sign-in { width: 100%; max-width: 24rem; margin-inline: auto }
.signed-out { visibility: hidden }
.sign-in-again { width: 26rem; border: 0; background: none; box-shadow: none }
.sign-in-again[open] { display: grid; gap: 1rem }
.sign-in-again > .row { order: -1 }
.sign-in-again::backdrop { background: var(--background) }
fieldset[name=code] { display: contents }
