@import "stet/look";
@import "./overview.css";
@import "./plots.css";

/* The build works out the page's colors from this one, which is the blue of deep water. */
@palette { color: #14668f; gray: cool }

/* Signing in */
.plain-page { padding-block-start: 10vh }
.sign-in { width: 100%; max-width: 26rem; margin-inline: auto }
.emblem { width: 2.5rem; height: 2.5rem; color: var(--primary-text) }
.signed-out { visibility: hidden }
.sign-in-again { width: 28rem; border: 0; background: none; box-shadow: none }
.sign-in-again[open] { display: grid; gap: 1rem }
.sign-in-again > .row { order: -1 }
.sign-in-again::backdrop { background: var(--background) }

/* The frame */
nav a { position: relative }
nav .count { padding-inline: 0.4em; border-radius: 1em; background: var(--primary); color: var(--primary-foreground); font-size: 0.75rem; font-weight: 600; line-height: 1.5 }
@media (width < 40rem) { nav .count { position: absolute; inset: 0.125rem auto auto 58% } }
.account { display: flex; align-items: center; gap: 0.5rem; color: inherit; text-decoration: none }
.account-name { max-width: 12rem; overflow: hidden; text-overflow: ellipsis }
@media (width < 68rem) { .account-name { display: none } }
@media (40rem < width < 56rem) { .shell > header nav svg { display: none } }

/* Forms */
.field { display: grid; gap: 0.25rem; align-content: start }
.sheet-form { max-width: 52rem }

/* A form whose fields and button share a line, where there's room. */
.inline-form { display: flex; flex-flow: row wrap; align-items: end; gap: 0.75rem }
.inline-form > div { flex: 1 1 11rem }
.inline-form > button { align-self: end }
.logbook > * { max-width: 44rem }
.logbooks small { white-space: normal }

/* Each standing has one color, in badges and on plots alike. */
.above { --tone: var(--destructive); --tone-soft: var(--destructive-soft) }
.below { --tone: var(--warning); --tone-soft: var(--warning-soft) }
.within { --tone: var(--success); --tone-soft: var(--success-soft) }
.no_comparison { --tone: var(--muted-foreground); --tone-soft: var(--secondary) }
.badge.standing { color: var(--tone); background: var(--tone-soft) }
.flags { display: inline-flex; flex-wrap: wrap; gap: 0.25rem }
.remark { padding: 0.5rem 0.75rem; border-inline-start: 3px solid var(--tone); background: var(--tone-soft); font-size: 0.875rem }
.remark.support { --tone: var(--warning); --tone-soft: var(--warning-soft) }
.baseline-note { font-size: 0.875rem }
.support a { display: inline-block }
blockquote { margin-inline: 0; padding: 0.25rem 0.75rem; border-inline-start: 3px solid var(--border); color: inherit; white-space: pre-wrap; overflow-wrap: anywhere }
.flow-figure { color: var(--muted-foreground) }
.flow-figure strong { font-size: 1.75rem; font-weight: 600; line-height: 1.1; color: var(--foreground) }

/* The question about a batch can name many readings. Its text scrolls, so that it opens at the worst. */
dialog p { max-height: 60vh; overflow-y: auto; white-space: pre-line }

/* A drain's plot, with the chosen reading beside it. */
.drain-layout { display: grid; grid-template-columns: minmax(0, 1fr) 24rem; gap: 2rem; align-items: start }
.reading { --gap: 0.75rem }
.reading blockquote { margin: 0 }
.reading > header { flex-wrap: nowrap; gap: 0 }
.reading > header > div { flex: 1 }
.peers { max-height: 12rem; overflow: auto; font-size: 0.875rem; font-variant-numeric: tabular-nums }
.verdicts { display: grid; gap: 0.5rem; padding: 0; list-style: none }
.verdicts li { display: grid; justify-items: start; margin: 0; overflow-wrap: anywhere }
.verdicts .replaced .status { text-decoration: line-through }
.verdict-form { gap: 0.5rem }
.verdict-form textarea { min-height: 3.5rem }
@media (width < 60rem) { .drain-layout { grid-template-columns: minmax(0, 1fr) } }

/* The record of a drain's baselines. */
.baselines li p { margin: 0; overflow-wrap: anywhere }
