.policy-screen { display: grid; grid-template-columns: 1fr 1fr; align-items: start; gap: 1rem }
header { grid-column: 1 / -1 }
header p { margin: 0 }

.rules {
  display: block;
  margin: 0;

  & dt { font-weight: 700; color: var(--use-text) }
  & dd { margin: 0.1rem 0 0 }
  & dd + dt { margin-top: 1rem }
}

[role=radiogroup] { --gap: 0.6rem }
.option { display: flex; align-items: start; gap: 0.6rem }
.option input { margin-top: 0.2rem }
.option span { display: grid }
.option small { font-weight: 400; color: var(--muted-foreground) }
.rates { display: grid; grid-template-columns: repeat(auto-fill, minmax(9.5rem, 1fr)); gap: 0.8rem }

@media (width < 60rem) { .policy-screen { grid-template-columns: 1fr } }
