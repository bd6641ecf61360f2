@media (width < 40rem) or (pointer: coarse) {
  .key-hint { display: none }
}
