.pit { --top: 6.8rem; inset: var(--top) 0.75rem auto auto; width: 17rem; padding: 0.6rem 0.75rem; }
.pit { max-height: calc(100dvh - var(--top) - 4.7rem); overflow-y: auto; }
.pit.left { --top: var(--under-header); inset: var(--top) auto auto 0.75rem; }
h2 { margin: 0; font-size: 1rem; }
p { margin: 0.1rem 0 0.5rem; font-size: 0.8rem; line-height: 1.3; }

/* A layer's height follows its depth, though each has room for its name. */
ol { display: flex; flex-direction: column; min-height: 52dvh; margin: 0; padding: 0; border-bottom: 6px solid #5a4a48; }
li { display: grid; grid-template-columns: 3.6rem 1fr auto 3.2rem; gap: 0.4rem; align-items: center; }
li { margin: 0; font-size: 0.7rem; line-height: 13px; white-space: nowrap; }
small { font-size: inherit; line-height: inherit; text-align: right; color: inherit; opacity: 0.8; }

/* As in a real pit, soft layers are brushed back and hard ones stand out. */
i { align-self: stretch; border-radius: 0 4px 4px 0; border-bottom: 1px solid #0c142e66; }
.grain-old i { background: #a9b4cc; }
.grain-powder i { width: 72%; background: var(--powder); }
.grain-slab i { width: 92%; background: repeating-linear-gradient(172deg, var(--slab) 0 4px, #a5c3f0 4px 6px); }
.grain-crust i { background: var(--crust); }
.grain-debris i { background: radial-gradient(#fff 40%, #93a2c4 45%) 0 0 / 9px 8px; }
.grain-crushed i { width: 60%; background: #a98a9e; }
.grain-frost i { width: 45%; background: repeating-linear-gradient(100deg, var(--frost) 0 2px, transparent 2px 4px); }
.grain-frost { color: #ff9dbb; }
.named { color: white; font-weight: 700; background: #a8204f; border-radius: 4px; box-shadow: 0 0 0 1px var(--frost); }
.named small { color: inherit; opacity: 1; }

ol.folded { display: none; }

@media (max-width: 760px) {
  .pit, .pit.left { inset: var(--under-header) 0.75rem auto; width: auto; max-height: 45dvh; background: #121c3c; }
  ol { min-height: 28dvh; }
}

/* Here the pit covers the hint too, so that three pieces of news fit under its verdict. */
@media (max-width: 760px) and (max-height: 420px) {
  .pit, .pit.left { top: 2.3rem; max-height: calc(45dvh + 2.6rem); padding-top: 0.3rem; }
  p { font-size: 0.75rem; line-height: 1.2; }
}
