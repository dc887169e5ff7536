@import "stet/look";

/* The build works out the page's colors from this one, which is the blue of deep water. */
@palette { color: #14668f; gray: cool }

/* Signing in */
.plain-page { padding-block-start: 10vh }
.sign-in { width: 100%; max-width: 26rem; margin-inline: auto }
.emblem { width: 2.5rem; height: 2.5rem; color: var(--primary-text) }
.signed-out { visibility: hidden }
.sign-in-again { width: 28rem; border: 0; background: none; box-shadow: none }
.sign-in-again[open] { display: grid; gap: 1rem }
.sign-in-again > .row { order: -1 }
.sign-in-again::backdrop { background: var(--background) }

/* The frame */
.account { display: flex; align-items: center; gap: 0.5rem; color: inherit; text-decoration: none }

/* Forms */
.field { display: grid; gap: 0.25rem; align-content: start }
.sheet-form { max-width: 52rem }

/* A form whose fields and button share a line, where there's room. */
.inline-form { display: flex; flex-flow: row wrap; align-items: end; gap: 0.75rem }
.inline-form > div { flex: 1 1 11rem }

/* Each standing has one color, in badges and on plots alike. */
.above { --tone: var(--destructive); --tone-soft: var(--destructive-soft) }
.below { --tone: var(--warning); --tone-soft: var(--warning-soft) }
.within { --tone: var(--success); --tone-soft: var(--success-soft) }
.no_comparison { --tone: var(--muted-foreground); --tone-soft: var(--secondary) }
.badge.standing { color: var(--tone); background: var(--tone-soft) }
.flags { display: inline-flex; flex-wrap: wrap; gap: 0.25rem }
