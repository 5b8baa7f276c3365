.desk { align-self: stretch; grid-template-rows: auto auto 1fr }

/* A phone needs the room for the captions and the switches. */
@media (max-width: 56rem) {
  .column > :global(.machine) { width: min(62%, 22rem); margin-inline: auto }
}
