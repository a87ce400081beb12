.sky {
  display: flex;
  flex-wrap: wrap;
  justify-content: center;
  align-items: end;
  gap: 1.5rem 3%;
  padding: 1.75rem 1rem 1rem;
}

figure { width: var(--share); margin: 0 }
figcaption { display: flex; flex-wrap: wrap; justify-content: center; align-items: center; gap: 0.1rem 0.4rem; margin-top: 0.6rem; color: var(--foreground); line-height: 1.3 }
figcaption small { display: block; color: var(--muted-foreground) }
figcaption .overfull { color: var(--destructive); font-weight: 600 }

.compass { display: grid; flex: none; place-items: center; width: 1.7rem; height: 1.7rem; border-radius: 50%; background: var(--card); color: var(--hot) }

@media (max-width: 40rem) {
  figure { width: min(100%, var(--share) * 1.8) }
  .sky { flex-direction: column; align-items: center }
}
