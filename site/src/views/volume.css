.volume { display: flex; align-items: center; gap: 4px }
input { width: 90px }

/* A phone has its own buttons for this. */
@media (max-width: 500px) {
  input { display: none }
}
