@import "stet/look";

@palette { color: #4f46e5; gray: cool }

/* Signing in */
.doorway { max-width: 28rem; padding-block-start: 12vh }
.doorway > hgroup { text-align: center }
.doorway .brand { display: inline-flex; align-items: center; gap: 0.5rem; font-size: 1.4rem; font-weight: 650; color: var(--foreground) }
.doorway .brand svg { color: var(--primary-text) }
.sign-in { width: 100%; max-width: 24rem; margin-inline: auto }
.signed-out { visibility: hidden }
.sign-in-again { width: 26rem; border: 0; background: none; box-shadow: none }
.sign-in-again[open] { display: grid; gap: 1rem }
.sign-in-again > .row { order: -1 }
.sign-in-again::backdrop { background: var(--background) }
fieldset[name=code] { display: contents }

/* The frame */
.account { display: inline-flex; align-items: center; gap: 0.5rem; color: inherit; text-decoration: none }
.short-form { max-width: 32rem }

/* Parts */
.part { display: inline-flex; align-items: center; gap: 0.4em }
.part > svg { flex: none; color: var(--muted-foreground) }
.new-part { display: flex; flex-wrap: wrap; align-items: start; gap: 0.75rem }
.new-part > div { flex: 1 1 14rem }
.new-part > button { margin-block-start: 1.65rem }

/* The board */
.round-header h1 { display: flex; flex-wrap: wrap; align-items: center; gap: 0.25rem 0.75rem; overflow-wrap: anywhere }
.round-header .badge { letter-spacing: normal }
.conclusion { white-space: pre-wrap; overflow-wrap: anywhere }
