.sky {
  display: flex;
  flex-wrap: wrap;
  justify-content: center;
  align-items: end;
  gap: 1.5rem 3%;
  padding: 1.75rem 1rem 1rem;
}

/* A caption is at least as wide as its measurements, however small its face is drawn. */
figure { --least: 6.5rem; width: var(--share); margin: 0 max(0px, (var(--least) - var(--share)) / 2) }
figcaption { display: flex; flex-wrap: wrap; justify-content: center; align-items: center; gap: 0.1rem 0.4rem; margin: 0.6rem min(0px, (100% - var(--least)) / 2) 0; color: var(--foreground); line-height: 1.3 }
figcaption :is(small, .size) { display: block; font-size: 0.8125rem; color: var(--muted-foreground) }
/* The count wraps, so that a longer one doesn't move the Edit button sideways. */
figcaption small { contain: inline-size }
figcaption .overfull { color: var(--destructive); font-weight: 600 }

.compass { display: grid; flex: none; place-items: center; width: 1.7rem; height: 1.7rem; border-radius: 50%; background: var(--card); color: var(--hot) }

@media (max-width: 40rem) {
  figure { width: min(100%, var(--share) * 1.8) }
  .sky { flex-direction: column; align-items: center }
}
