.arrow { position: fixed; translate: -50% -50%; width: 30px; height: 40px; pointer-events: none; }
.arrow { display: flex; flex-direction: column; align-items: center; justify-content: center; }
i { width: 26px; height: 26px; padding: 2px; color: #0c142e; border: 2px solid; border-radius: 50%; background: var(--color); }
i :global(svg) { display: block; width: 100%; height: 100%; stroke-width: 3.5; }
small { padding: 0 2px; font-size: 10px; line-height: 12px; color: white; background: #0c142e; border-radius: 4px; }
.arrow-yellow { --color: #ffd21f; }
.arrow-green { --color: #2fdc64; }
.arrow-purple { --color: #d968f5; }
.arrow-cave { --color: #ff9a3d; }
