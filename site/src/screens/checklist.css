ul { display: grid; gap: 0.35rem; padding: 0.6rem 0.7rem; border-radius: 4px; background: #0004 }
li { display: flex; gap: 0.55rem; line-height: 1.2 }
.met, .optional { color: var(--mist) }
.tick { display: grid; flex: none; place-items: center; width: 1.2rem; height: 1.2rem; border-radius: 50%; background: #c4402f; font-size: 0.8rem }
.met .tick { background: #9fd0a0; color: var(--baize) }
.optional .tick { background: #fff2 }
