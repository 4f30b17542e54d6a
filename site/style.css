@import "stet/look";

/* Glacier blue, so that red and amber are left for what needs attention. */
@palette { color: #0a6aa8; gray: cool }

.me { --gap: 0.5rem; flex-wrap: nowrap; color: inherit; text-decoration: none; line-height: 1.2 }
.me small { display: block; color: var(--muted-foreground) }

.pair { display: grid; grid-template-columns: repeat(auto-fit, minmax(13rem, 1fr)); gap: 1rem; align-items: start }

.sign-in { width: min(100% - 2rem, 25rem); margin: 10vh auto 0 }
.emblem { width: 2.5rem; height: 2.5rem; color: var(--primary-text) }
.handover { padding: 0.75rem; overflow-wrap: anywhere; user-select: all }
.signed-out { visibility: hidden }
.sign-in-again { width: 28rem; border: 0; background: none; box-shadow: none }
.sign-in-again[open] { display: grid; gap: 1rem }
.sign-in-again > .row { order: -1 }
.sign-in-again > .pair { display: grid; grid-template-columns: repeat(auto-fit, minmax(13rem, 1fr)); gap: 1rem; align-items: start }

.sign-in { width: 100%; margin: 0 }
.sign-in-again::backdrop { background: var(--background) }

.generator-settings small { display: block; color: var(--muted-foreground) }
