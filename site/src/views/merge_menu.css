.candidate {
  display: grid;
  grid-template-columns: 2.2rem minmax(0, 1fr);
  align-items: center;
  gap: 0.5rem;
  max-width: 16rem;
  padding-block: 0.25rem;
  white-space: normal;
  overflow-wrap: anywhere;
}
