@import "stet/look";

@palette { color: #2456a6; gray: cool }

:root { --radius: 6px }

.lobby { max-width: 28rem; padding-top: 12vh }
.lobby > hgroup { text-align: center }
.wordmark { display: flex; gap: .5rem; align-items: center; justify-content: center; color: var(--foreground); font-size: 1.5rem; font-weight: 650 }
.wordmark svg { width: 1.75rem; height: 1.75rem; color: var(--primary-text) }
.short-form { max-width: 28rem }

.sign-in { width: 100%; max-width: 24rem; margin-inline: auto }
.signed-out { visibility: hidden }
.sign-in-again { width: 26rem; border: 0; background: none; box-shadow: none }
.sign-in-again[open] { display: grid; gap: 1rem }
.sign-in-again > .row { order: -1 }
.sign-in-again::backdrop { background: var(--background) }
fieldset[name=code] { display: contents }
