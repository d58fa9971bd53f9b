.join {
  display: flex;
  flex-wrap: wrap;
  align-items: center;
  justify-content: space-between;
  gap: 1.2rem 2rem;
  padding: clamp(1.5rem, 4vw, 3rem);
  border-radius: var(--radius);
  background: var(--stage);
  color: var(--foreground);
}
.join h1 { margin-block: 0 0.4rem }

.columns { --gap: 2.5rem; --column-width: 21rem; margin-top: 2rem }
.empty { display: block; padding: 0; text-align: start }
small { white-space: normal }
.wide h2 { margin-block: 0 0.4rem }
.list { margin-bottom: 1.5rem; overflow-wrap: anywhere }
