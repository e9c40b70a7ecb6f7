@import "stet/look";

/* The build works out the page's colors from this one. */
@palette { color: #3b4fa8 }

:root { --manila: light-dark(#fbf3dd, #2b2619); --manila-edge: light-dark(#e6d5a6, #51472b) }

.sign-in { width: 100%; max-width: 24rem; margin-inline: auto }
.signed-out { visibility: hidden }
.sign-in-again { width: 26rem; border: 0; background: none; box-shadow: none }
.sign-in-again[open] { display: grid; gap: 1rem }
.sign-in-again > .row { order: -1 }
.sign-in-again::backdrop { background: var(--background) }
fieldset[name=code] { display: contents }

.account a { display: flex; align-items: center; gap: .5rem; color: inherit; text-decoration: none }
.two-lines { display: grid; justify-items: start }
.ticked { display: flex; align-items: start }
[role=option] .two-lines { padding-block: .25rem }
.short-form { max-width: 38rem }
.field-pair { display: grid; grid-template-columns: repeat(auto-fit, minmax(12rem, 1fr)); gap: 1rem }
.path { font-family: var(--font-mono, ui-monospace, monospace); font-size: .92em; overflow-wrap: anywhere }

/* Two paths may differ by only a space, so whatever can have a path in it keeps every one. */
.path:not(textarea), .verbatim, .field-error, dialog h2 { white-space: break-spaces }
.path-space { background: linear-gradient(var(--manila-edge) 0 0) center / 80% 80% no-repeat }

/* Each status has a color for shapes, and one with more contrast for text. */
.is-claimed { --tone: #7f96f0; --tone-text: light-dark(#3148ad, #a9b9ff) }
.is-released { --tone: #4cbf97; --tone-text: light-dark(#0b6b4b, #6fdcb4) }
.is-waiting { --tone: #e9b23c; --tone-text: light-dark(#805600, #f3c96b) }
.is-orphaned { --tone: #ee7793; --tone-text: light-dark(#b01f45, #ff9db4) }
.toned, .status-badge { color: var(--tone-text) }
.status-badge { background: color-mix(in oklab, var(--tone) 16%, transparent) }

.answers button { min-height: 2.5rem; padding-inline: 1rem; border: 1px solid var(--tone); background: var(--background) }
.answers button:hover { background: color-mix(in oklab, var(--tone) 18%, var(--background)) }
.answers svg { color: var(--tone-text) }

.form-dialog { width: 34rem }
.form-dialog form > p { margin: 0 }
.form-dialog > :first-child { margin-bottom: 1rem }

.long-list { max-height: min(14rem, 35dvh); margin: 0; padding: 0; overflow-y: auto; border: 1px solid var(--border); border-radius: var(--radius); list-style: none }
.long-list > li:not(:empty) { margin: 0; padding: .375rem .75rem }
