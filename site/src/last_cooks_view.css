/* A long list mustn't push the button that closes the trial out of reach. */
@media screen {
  .list { max-height: 16rem; overflow-y: auto }
}
