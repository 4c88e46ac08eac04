.summary {
  display: flex;
  flex-wrap: wrap;
  align-items: center;
  gap: 0.35rem 1.1rem;
  margin: 0;
  padding: 0;
  color: var(--muted-foreground);
  font-size: 0.85rem;
  list-style: none;
}

li { margin: 0 }

.verdict, .skipped, .agreement {
  display: flex;
  align-items: center;
  gap: 0.4rem;
  padding: 0.3rem 0.75rem;
  border-radius: 1rem;
  background: var(--good-wash);
  color: var(--good);
  font-weight: 700;
}

.verdict.is-trouble { background: var(--trouble-wash); color: var(--trouble) }
.skipped, .agreement.is-changed { background: var(--changed-wash); color: var(--foreground) }
