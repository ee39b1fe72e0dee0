/* Stet's look spaces and aligns a list's row differently if it has a button. */
li { align-items: center; gap: 0.75rem; }
