.volume { display: flex; align-items: center; gap: 4px; margin-inline-start: auto }
input { width: 90px }
