@import "stet/look";

html, body { margin: 0; height: 100%; overflow: hidden; background: #0b3a40; }
canvas { position: fixed; inset: 0; width: 100%; height: 100%; touch-action: none; cursor: crosshair; }

main {
  --cream: #fff6e2;
  --glass: rgb(5 28 30 / 0.66);
  color: var(--cream);
  user-select: none;
}

/* The panels let the pointer through to the water, except where there's a button. */
main > header, main > footer { position: fixed; inset-inline: 0; display: flex; padding: 0.9rem; gap: 0.5rem; pointer-events: none; }
main > header { top: 0; flex-wrap: wrap; justify-content: space-between; align-items: start; }
main > footer { bottom: 0; flex-direction: column; align-items: center; }
hgroup, .tally, .tools, .hint { margin: 0; border-radius: 0.8rem; background: var(--glass); }

hgroup { padding: 0.55rem 1rem 0.65rem; }
h1 { margin: 0; font: italic 1.3rem/1.3 Georgia, "Times New Roman", serif; color: var(--cream); }
hgroup p { margin: 0; font-size: 0.85rem; color: #ffd9a0; }
hgroup .your-ant { color: #9fd4ff; }

.tally { display: flex; padding: 0.55rem 0.5rem; text-align: center; }
.tally div { min-width: 4.1rem; }
.tally div:last-child { border-left: 1px solid rgb(255 255 255 / 0.2); }
.tally dt { font-size: 0.72rem; color: #bfdcd4; }
.tally dd { margin: 0; font-size: 1.05rem; font-variant-numeric: tabular-nums; }
.tally .zero { opacity: 0.55; }

.hint { padding: 0.2rem 0.8rem; font-size: 0.82rem; text-align: center; transition: opacity 0.6s; }
.hint.faded { opacity: 0; }

.tools { display: flex; gap: 0.2rem; padding: 0.3rem; pointer-events: auto; }
.tools button { min-height: 2.5rem; border: 0; border-radius: 0.55rem; color: inherit; background: none; box-shadow: none; }
.tools button:hover { background: rgb(255 255 255 / 0.14); }
.tools button[aria-pressed="true"] { color: #3a1503; background: #ffc878; }

.tools button:disabled { opacity: 0.45; }

/* The aim shows that the water has the focus. */
canvas:focus-visible { outline: none; }
.aim { position: fixed; width: 1.5rem; height: 1.5rem; translate: -50% -50%; border: 2px solid var(--cream); border-radius: 50%; box-shadow: 0 0 0 2px var(--glass), inset 0 0 0 2px var(--glass); pointer-events: none; }

.alert { position: fixed; top: 45%; left: 50%; translate: -50%; }

@media (max-width: 44rem) {
  main > header { padding: 0.5rem; gap: 0.3rem; }
  hgroup, .tally { flex: 1 1 100%; justify-content: space-around; padding-block: 0.35rem; }
  h1 { font-size: 1.05rem; }
  .tally div { min-width: 0; flex: 1; }
  .tools button { padding-inline: 0.55rem; }
}

/* On a phone, each button's word goes under its icon. */
@media (max-width: 33rem) {
  .tools button { flex-direction: column; gap: 0.1rem; min-width: min(3rem, 12.5vw); padding: 0.3rem 0.2rem; font-size: 0.75rem; }
}

/* In a short window, as on a phone that's on its side, slim panels leave room for the tower. */
@media (max-height: 26rem) and (min-width: 33.01rem) {
  main > header, main > footer { flex-wrap: nowrap; padding: 0.3rem; gap: 0.2rem; }
  hgroup { flex: 0 1 auto; padding: 0.2rem 0.6rem; }
  h1 { font-size: 0.95rem; line-height: 1.2; }
  hgroup p, .hint { font-size: 0.75rem; line-height: 1.2; }
  .tally { flex: none; padding: 0.25rem 0.2rem; line-height: 1.25; }
  .tally div { flex: none; min-width: 3.5rem; }
  .tally dt { font-size: 0.68rem; }
  .tally dd { font-size: 0.9rem; }
  .tools { padding: 0.15rem; }
  .tools button { min-height: 2rem; padding-block: 0; font-size: 0.85rem; }
}
