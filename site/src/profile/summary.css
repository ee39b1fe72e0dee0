.summary {
  display: flex;
  flex-wrap: wrap;
  align-items: center;
  justify-content: space-between;
  gap: 1rem 2rem;
  --stamp-size: 1rem;
}

.summary :global(.stamps) { flex-wrap: wrap; }
.next-copy { flex-basis: 100%; }

@media (width < 40rem) {
  .summary { --stamp-size: 0.72rem; }
}
