@media screen {
  .app { display: flex; flex-direction: column; height: 100dvh }
  .workspace { display: grid; grid-template-columns: 1fr 25rem; flex: 1; min-height: 0 }
}
