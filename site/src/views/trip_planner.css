.week { display: grid; grid-template-columns: repeat(7, minmax(0, 1fr)); }

.week label {
  display: flex;
  flex-direction: column;
  align-items: center;
  gap: 0.25rem;
  padding-block: 0.3rem;
  font-size: 0.85rem;
}
