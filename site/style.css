@import "stet/look";

@palette { color: #0b6a8f; gray: cool }

/* Every chart uses blue for water, amber for a gap, ink for a measurement and red for a query. */
:root {
  --water: light-dark(#3d9fd1, #3a93c2);
  --needed: light-dark(#c26a00, #f0a63c);
  --needed-tint: light-dark(#fff6e5, #30261a);
  --measured: light-dark(#0d3f55, #cfe9f5);
  --queried: light-dark(#c81e3a, #ff7b8a);
}

/* The frame */
.flow section { border-top: 1px solid var(--border) }
.me { display: flex; align-items: center; gap: .5rem; color: inherit; text-decoration: none }
.me > span:last-child { max-width: 9rem; overflow: hidden; text-overflow: ellipsis; white-space: nowrap }
@media (max-width: 78rem) {
  .app-name { display: none }
}
@media (max-width: 66rem) {
  .me > span:last-child { display: none }
}
/* The look only marks a count like this on a phone. */
@media (width > 48rem) {
  .shell nav .count {
    min-width: 1.25rem; padding-inline: .375rem; justify-content: center; border-radius: 1rem;
    background: var(--destructive-fill); color: var(--destructive-foreground); font-weight: 600;
  }
}
@media (48rem < width <= 60rem) {
  .shell nav svg { display: none }
}
p.alert { max-width: none }
form > p.alert { margin-bottom: 0 }
.empty > .row { margin-top: .75rem }
.form { width: 100%; max-width: 30rem }
.form.wide-form { max-width: 48rem }
input.short { max-width: 8rem }
input.day { max-width: 12rem }
dialog.roomy { width: 38rem }
.directions { white-space: pre-line; overflow-wrap: anywhere }
textarea.pasted { width: 100%; min-height: 9rem; max-height: 40dvh }
.aside { display: block }
/* One may list many addresses. */
.toast[data-kind=warning] { max-height: 60dvh; overflow-y: auto; align-items: start }
td.person { white-space: normal }

/* Signing in */
.doorstep { display: grid; min-height: 100dvh; grid-template-columns: 1fr 1fr }
.doorstep > main { align-self: center; width: 100%; max-width: 28rem; margin-inline: auto; padding: 2rem }
.motto {
  display: grid; align-content: center; gap: 1rem; padding: clamp(2rem, 6vw, 6rem);
  color: #fff; font-size: 1.2rem;
  background:
    repeating-linear-gradient(#ffffff70 0 2px, transparent 2px 24px) right / 18px 100% no-repeat,
    repeating-linear-gradient(#ffffffa0 0 2px, transparent 2px 120px) right / 40px 100% no-repeat,
    linear-gradient(#0b6a8f 0 74%, #08506d 74% 86%, #063b52 86%);
}
.motto svg { width: 3rem; height: 3rem }
.motto p { max-width: 26rem; margin: 0 }
.motto .name { font-size: clamp(1.8rem, 4vw, 3rem); font-weight: 700; line-height: 1.1; letter-spacing: -.02em }
@media (max-width: 48rem) {
  .doorstep { grid-template-columns: 1fr; align-content: start }
}
.sign-in { width: 100%; max-width: 24rem; margin-inline: auto }
.signed-out { visibility: hidden }
.sign-in-again { width: 26rem; border: 0; background: none; box-shadow: none }
.sign-in-again[open] { display: grid; gap: 1rem }
.sign-in-again > .row { order: -1 }
.sign-in-again::backdrop { background: var(--background) }
fieldset[name=code] { display: contents }
