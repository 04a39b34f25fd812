.profile { overflow-x: auto }
ol { display: flex; margin: 0; padding: 0; list-style: none }
li { flex: 1 0 5.2rem; display: flex; flex-direction: column; align-items: center; gap: 0.2rem; min-width: 0; text-align: center }
.shallowest { font-weight: 600 }

.sounding { position: relative; width: 100%; height: 16rem; margin-bottom: 0.3rem; background: var(--seabed); overflow: hidden }
li:first-child .sounding { border-start-start-radius: var(--radius); border-end-start-radius: var(--radius) }
li:last-child .sounding { border-start-end-radius: var(--radius); border-end-end-radius: var(--radius) }
li + li .sounding { border-inline-start: 1px solid var(--background) }

/* The line that the berth's depth draws across the whole route. */
.sounding::after { content: ""; position: absolute; inset-inline: 0; top: calc(var(--level) - 1px); border-top: 2px dashed var(--primary-text) }

.water { background: var(--water); font-size: 1.1rem }
.water strong { display: block; padding-top: 0.5rem }
.doubtful { background: var(--hatching) }
