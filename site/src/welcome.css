main { display: grid; grid-template-rows: auto 1fr; min-height: 100dvh; margin: 0; padding: 0 }
.about { display: flex; flex-direction: column; gap: 1.25rem; padding-top: 1.5rem; background: #8f3a14; color: #fff8ef }
.about > p, .about > ul { margin: 0; padding-inline: clamp(1.25rem, 5vw, 4rem) }
.name, li { display: flex; align-items: center; gap: 0.75rem }
.name { font-weight: 600 }
.promise { font-family: var(--font-heading); font-size: clamp(1.6rem, 4vw, 3.25rem); line-height: 1.1 }
li { padding-block: 0.5rem; font-size: 1.1rem }
.dunes { display: block; width: 100%; height: auto; margin-top: auto }
.form { display: grid; align-content: start; padding: 1.25rem }

@media (width >= 48rem) {
  main { grid-template: 1fr / 1fr 1fr }
  .about { padding-top: 14vh }
  .form { align-content: center }
}
