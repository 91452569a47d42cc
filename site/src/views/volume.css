.volume { display: flex; align-items: center; gap: 4px }
.slider { width: 90px }

/* A phone has its own buttons for this. */
@media (max-width: 500px) {
  .slider { display: none }
}
