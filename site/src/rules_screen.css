.steps { display: grid; grid-template-columns: repeat(auto-fit, minmax(14rem, 1fr)); gap: 1.25rem 2rem; padding: 0; list-style: none; counter-reset: step }
.steps li { margin: 0; counter-increment: step }
.steps h2 { display: flex; align-items: center; gap: .5rem; margin-bottom: .35rem }
.steps h2::before {
  content: counter(step);
  display: grid;
  place-content: center;
  width: 1.75rem;
  height: 1.75rem;
  border-radius: 50%;
  background: var(--primary);
  color: var(--primary-foreground);
  font-size: 1rem;
}

.practice-choice { display: grid; grid-template-columns: 1fr 1fr; align-items: center }
