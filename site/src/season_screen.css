.stats .name { font-size: clamp(1.05rem, 4.5vw, 1.6rem); overflow-wrap: anywhere }
.reminder { justify-content: space-between }
.first-steps ol { display: grid; gap: 0.6rem; margin: 0 }

.rotation li { align-items: center }
.place { display: grid; flex: none; place-items: center; width: 2rem; height: 2rem; border-radius: 50%; background: var(--muted) }
.rotation li:first-child .place { background: var(--gold); color: var(--gold-text) }
