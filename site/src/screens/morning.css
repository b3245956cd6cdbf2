.terms { padding: 0.5rem 0.7rem; border-radius: 3px; background: color-mix(in srgb, var(--court) 22%, var(--paper)); font-weight: 700 }
.signature { margin-top: auto }
