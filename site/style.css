@import "stet/look";
@palette { color: #4c8fe0; gray: cool }

:root {
  --radius: 10px;
  --font-size: 14px;
  --powder: #f4f7ff;
  --slab: #86aee8;
  --frost: #ff6b9a;
  --crust: #62d6c8;
  --under-header: 8.6rem;
}

html, body { margin: 0; height: 100%; overflow: hidden; background: #1a2145; }
/* No pinch may zoom the page, since one on the snow moves the view and couldn't undo it. */
*, ::backdrop { touch-action: pan-x pan-y; }
canvas { position: fixed; inset: 0; width: 100%; height: 100%; touch-action: none; cursor: pointer; }
canvas.aiming { cursor: crosshair; }
.crosshair { position: fixed; translate: -50% -50%; pointer-events: none; color: #e8241a; }
.crosshair svg { display: block; width: 36px; height: 36px; filter: drop-shadow(0 0 1px white) drop-shadow(0 0 1px white); }
.glass { position: fixed; color: #f2f6ff; background: rgb(12 20 46 / 0.86); border-radius: 14px; }
.alert { position: fixed; inset: 45% 1rem auto; justify-content: center; }
.toasts { --toasts-inset: 0.75rem 22rem auto auto; }

header { position: fixed; inset: 0.8rem 22rem auto 1.2rem; pointer-events: none; }
header { color: white; text-shadow: 0 1px 3px #0a1438, 0 0 16px #0a1438aa; }
header h1 { width: fit-content; margin: 0; font: italic 600 1.7rem/1.2 Georgia, serif; }
header p, .standing { width: fit-content; max-width: 26rem; margin: 0.3rem 0 0; padding: 0.25rem 0.6rem; }
header p, .standing { font-size: 0.9rem; line-height: 1.3; background: rgb(12 20 46 / 0.6); border-radius: 8px; }
.standing { display: flex; flex-wrap: wrap; align-items: center; gap: 0 0.6em; background: rgb(12 20 46 / 0.86); }
.hearts { display: flex; gap: 1px; color: #ff5a6e; }
.hearts i { width: 1.15em; }
.hearts svg { display: block; width: 100%; height: auto; fill: currentColor; }
.hearts .lost svg { fill: none; color: #8793b8; }

.diary { inset: 0.75rem 0.75rem auto auto; width: 20rem; padding: 0.5rem 0.75rem; }
.diary p, .legend { display: flex; justify-content: space-between; align-items: baseline; margin: 0; }
.diary p { white-space: nowrap; font-size: 0.8rem; }
.diary small { color: #c3cfec; }
.days { display: flex; align-items: end; gap: 1px; height: 20px; margin: 0.2rem 0; }
.days i { flex: 1; height: var(--height, 2px); background: var(--color, #ffffff30); border-radius: 1px; }
.legend i { display: inline-block; width: 8px; height: 8px; margin-right: 5px; background: var(--color); }
.sky-calm { --color: #8793b8; --height: 5px; }
.sky-storm { --color: var(--powder); --height: 20px; }
.sky-wind { --color: var(--slab); --height: 15px; }
.sky-frost { --color: var(--frost); --height: 12px; }
.sky-sleet { --color: var(--crust); --height: 9px; }

.controls { inset: auto auto 0.6rem 50%; translate: -50%; display: flex; padding: 3px; }
.controls button { flex-direction: column; gap: 2px; height: auto; padding: 0.35rem 0.75rem; }
.controls button { color: inherit; font-size: 0.75rem; white-space: nowrap; }
.controls button[aria-pressed="true"] { background: #3d74c8; }
.glyph { display: flex; align-items: center; gap: 3px; height: 1.2rem; font-size: 0.95rem; }

/* These have the focus as Help opens, and would scroll it to its end. */
.help-buttons { position: sticky; bottom: -1.5rem; padding: 0.75rem 0; background: inherit; }

@media (max-width: 1200px) {
  .toasts { --toasts-inset: auto 0.75rem 4.6rem auto; }
}

@media (max-width: 760px) {
  :root { --under-header: 6.7rem; }
  header { inset: 0.6rem 0.75rem auto; }
  header h1 { font-size: 1.25rem; }
  header p { margin: 0; font-size: 0.75rem; }
  .standing { margin: 0 0 2px; font-size: min(0.8rem, 3.2vw); }
  .toasts { --toasts-inset: calc(var(--under-header) - 0.3rem) 0.75rem auto auto; }
  /* News lies over a pit's layers, and leaves room above for the longest verdict. */
  main:has(.pit) .toasts { --toasts-inset: calc(var(--under-header) + 7.6rem) 0.75rem auto auto; }
  .diary { inset: var(--under-header) 0.75rem auto; width: auto; }
  .controls button { padding: 0.35rem 0.3rem; font-size: 0.62rem; }
}

/* In a short window, news is set small, and stands beside a pit if there's room. */
@media (max-height: 540px) {
  .toast { margin: 0 0 2px; padding: 3px 3px 3px 0.6rem; font-size: 0.75rem; line-height: 1.2; }
}

@media (max-height: 540px) and (760px < width <= 1200px) {
  main:has(.pit:not(.left)) .toasts { --toasts-inset: auto 18rem 4.6rem auto; }
}

/* In a very short window, the title gives up its room. */
@media (max-height: 420px) {
  :root { --under-header: 6.8rem; }
  header h1 { position: absolute; width: 1px; height: 1px; overflow: hidden; opacity: 0; }
}

@media (max-height: 420px) and (max-width: 760px) {
  :root { --under-header: 5.1rem; }
  main:has(.pit) .toasts { --toasts-inset: 8.3rem 0.75rem auto auto; }
}
