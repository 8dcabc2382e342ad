.step::before {
  content: attr(data-step);
  display: grid;
  place-items: center;
  width: 1.4rem;
  height: 1.4rem;
  border: 1px solid;
  border-radius: 50%;
  font-size: 0.8rem;
}

:global([aria-selected="true"]) .step::before {
  border-color: var(--primary);
  background: var(--primary);
  color: var(--primary-foreground);
}

@media (width < 30rem) {
  .step { display: none; }
}
