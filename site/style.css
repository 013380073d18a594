@import "stet/look";

/* The indigo is that of adire cloth, and the gold and coral are from a band of aso-oke. */
@palette { color: #34389b; gray: warm }

:root {
  --radius: 10px;
  --font-heading: "Iowan Old Style", Georgia, "Noto Serif", "Liberation Serif", serif;
  --indigo: #1f2266;
  --gold: #f0b840;
  --aso-oke: repeating-linear-gradient(90deg, var(--indigo) 0 34px, var(--gold) 0 40px,
    var(--indigo) 0 44px, #d9573b 0 58px, var(--indigo) 0 62px, var(--gold) 0 68px);
}

h1 { font-size: 2rem; overflow-wrap: anywhere }
h2 { font-family: var(--font-heading); font-size: 1.4rem }

.shell > header { border-top: 5px solid; border-image: var(--aso-oke) 5 0 0 }
.me { display: flex; align-items: center; gap: .5rem; color: inherit; text-decoration: none }

.with-aside { display: grid; gap: 2rem; align-items: start }
.with-aside > aside { display: grid; gap: 1.5rem }
@media (min-width: 58rem) {
  .with-aside { grid-template-columns: minmax(0, 1fr) 21rem }
  .with-aside > aside { order: 1 }
}
.groups { display: grid; gap: 2rem }
.groups > section { display: grid; grid-template-columns: minmax(0, 1fr); gap: .8rem }
.groups > section > :is(h2, hgroup, header, article, form, ul, p), .ticket :is(p, ul, footer), .standing > * { margin: 0 }

.problem { max-width: 40rem; margin: 3rem auto; padding-inline: 1rem }
form.card { align-content: start }

.adire {
  color: white;
  background: radial-gradient(circle, #ffffff0d 0 3px, #0000 4px 10px, #ffffff08 11px 13px, #0000 14px)
    0 0 / 44px 44px var(--indigo);
}

/* Signing in */
.welcome { display: grid; min-height: 100dvh; align-content: start; gap: 1.5rem }
.welcome > section { display: grid; align-content: center; gap: 1rem; padding: clamp(1.5rem, 6vw, 5rem) }
.welcome h1 { font-size: clamp(2rem, 5vw, 3.75rem); line-height: 1.05 }
.welcome > section > p { font-size: 1.15rem }
.welcome ol { display: grid; gap: .4rem; padding-inline-start: 1.25rem }
.welcome li::marker { color: var(--gold); font-weight: bold }
.welcome .sign-in { align-self: center; border: 0; box-shadow: none; background: none }
@media (min-width: 50rem) { .welcome { grid-template-columns: 1fr 1fr; align-content: stretch } }

.sign-in { width: 100%; max-width: 24rem; margin-inline: auto }
.signed-out { visibility: hidden }
.sign-in-again { width: 26rem; border: 0; background: none; box-shadow: none }
.sign-in-again[open] { display: grid; gap: 1rem }
.sign-in-again > .row { order: -1 }
.sign-in-again::backdrop { background: var(--background) }
fieldset[name=code] { display: contents }

/* A party's date and details */
.date-tile {
  flex: none; display: grid; justify-items: center; width: 3.5rem; padding-block: .4rem;
  border-radius: var(--radius); background: var(--selected); color: var(--primary-text);
  font-size: .7rem; font-weight: 600; letter-spacing: .06em; line-height: 1.2; text-transform: uppercase;
}
.date-tile b { font: 700 1.5rem/1.1 var(--font-heading); letter-spacing: 0 }
.facts { display: flex; flex-wrap: wrap; gap: .3rem 1.25rem; padding: 0; list-style: none; color: var(--muted-foreground) }
main > .facts { margin-block: -.75rem 2.25rem }
.facts li { display: flex; gap: .4rem; overflow-wrap: anywhere }
.facts svg { flex: none; margin-top: .2em }
.plan { max-width: 42rem }
.plan .columns { --column-width: 9rem; --gap: 1rem }

/* A place, drawn as a ticket with a stub */
.ticket { border: 1px solid var(--border); border-radius: calc(var(--radius) + 4px); background: var(--card); overflow: clip }
.ticket .face { display: flex; align-items: start; gap: 1rem; margin: 0; padding: 1rem }
.ticket h3 { margin-bottom: .35rem; font-size: 1.2rem; overflow-wrap: anywhere }
.ticket > footer {
  display: flex; flex-wrap: wrap; align-items: center; gap: .6rem; padding: .8rem 1rem;
  border-top: 1px dashed var(--input);
}
.ticket > footer > :is(p, div):first-child { flex: 1 1 16rem }
.ticket.asking button:not(.primary, :hover) { background: var(--card) }
.ticket > footer p > :is(small, q) { display: block; font-size: .9em; color: var(--muted-foreground); overflow-wrap: anywhere }
.ticket.asking { border-color: var(--gold); box-shadow: 0 0 0 3px color-mix(in srgb, var(--gold) 22%, transparent) }
.ticket.asking > footer { background: var(--warning-soft) }
.ticket.called-off h3 { text-decoration: line-through }
.handover-note { display: block; flex-basis: 100%; color: var(--muted-foreground); overflow-wrap: anywhere }
.handover-note q { color: var(--foreground) }
.ticket .handover-note { margin-top: .6rem }

/* Choosing servers */
.booking { display: grid; grid-template-columns: 1fr auto; align-items: start; gap: .5rem }
.picker input { width: 100% }
.picker [role=listbox] { max-height: 15rem; margin-top: .4rem; overflow-y: auto }
.picker [role=option] { display: flex; justify-content: space-between; gap: 1rem }
.chosen { padding: .7rem; border-radius: var(--radius); background: var(--selected) }

/* Marking who came */
.tally, .marks { display: inline-flex; flex-wrap: wrap; gap: .4rem }
.marks .came[aria-pressed=true] { background: var(--success); color: var(--background) }
.marks .no_show[aria-pressed=true] { background: var(--destructive); color: var(--background) }

/* People and their records */
.person, .right { display: inline-flex; align-items: center; gap: .65rem }
.person small { display: block; font-weight: normal; color: var(--muted-foreground) }
.beads { display: inline-flex; gap: .2em; vertical-align: middle }
.bead { display: grid; place-items: center; width: 1.4em; height: 1.4em; border: 1.5px dashed var(--input); border-radius: 50% }
.bead svg { width: .85em; height: .85em; stroke-width: 3.5 }
.bead.came { border: 0; background: var(--gold); color: var(--indigo) }
.bead.missed { border: 0; background: #c8402a; color: white }
.standing { display: grid; gap: .5rem; padding: 1.5rem; border-radius: calc(var(--radius) + 4px) }
.standing .beads { margin-bottom: .5rem; font-size: 2rem }
.standing p { color: #dcdef7 }

/* The caterer's desk and rosters */
.handover { display: flex; flex-wrap: wrap; align-items: start; gap: .4rem 1rem }
.handover .note { flex-basis: 100% }
.party-links { display: grid; margin-block: .5rem }
.party-links a { display: flex; align-items: center; gap: .8rem; margin-inline: -.5rem; padding: .5rem; border-radius: var(--radius); color: inherit; text-decoration: none }
.party-links a:hover { background: var(--muted) }
.party-links a > :last-child { display: grid; justify-items: start; gap: .1rem; overflow-wrap: anywhere }
.party-links small { color: var(--muted-foreground) }
.pay { display: flex; flex-wrap: wrap; align-items: baseline; gap: .1rem .5rem; padding: .8rem 1rem; border-radius: var(--radius); background: var(--selected) }
.pay strong { flex-basis: 100%; font: 700 1.4rem var(--font-heading) }
.roster > li { flex-wrap: wrap; align-items: center; gap: .1rem .75rem }
.roster > li > .who { flex: 1 1 0; min-width: 0; display: grid; justify-items: start; overflow-wrap: anywhere }
.roster .tie { order: 1; flex: 1 0 100%; display: flex; flex-wrap: wrap; align-items: center; gap: 0 .6rem; margin: 0; padding-inline-start: .6rem; border-inline-start: 2px solid var(--border); font-size: .875rem; color: var(--muted-foreground); overflow-wrap: anywhere }
.roster .instead { order: 2; margin-top: .3rem }
.skipped { flex-basis: 100%; margin: 0; font-size: .875rem }
dialog.call-in { width: 42rem }
.call-in > header h2 { margin: 0 }
.phone { display: inline-flex; align-items: center; gap: .3rem; min-height: 1.75rem; font-size: .875rem }
.phone svg { flex: none }
span.phone { font-style: italic }
.late { display: inline-flex; align-items: center; gap: .4rem }
@media (max-width: 40rem) {
  /* A plain place takes one line, with its buttons in a column down the right. */
  .roster > li { column-gap: .5rem; padding-block: .4rem }
  .roster > li > .avatar { display: none }
  .roster .marks button { padding-inline: .55rem }
  .roster > li > .row { order: 2; flex: 1 0 100%; margin-top: .3rem }
  .roster > li > .row button, .roster .instead, .day-tools > button { flex: 1 }
}
.holder { color: inherit; font-weight: 600; text-decoration: none }
.holder:hover { text-decoration: underline }

/* News, strung on a line */
.news {
  max-height: 36rem; margin: .8rem 0 0; padding: 0 0 2.5rem .3rem; overflow-y: auto; list-style: none;
  mask-image: linear-gradient(to top, #0000, #000 3rem); /* The fade shows that there's more to scroll to. */
}
.news li { position: relative; padding: 0 0 .9rem 1rem; border-inline-start: 1px solid var(--border); overflow-wrap: anywhere }
.news li::before { content: ""; position: absolute; top: .45em; left: -4px; width: 7px; height: 7px; border-radius: 50%; background: var(--input) }
.news li:first-child::before { background: var(--primary) }
.news p { margin: 0 }
.news small { color: var(--muted-foreground) }
