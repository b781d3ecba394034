@media screen {
  .app { display: flex; flex-direction: column; height: 100dvh }
  .workspace { display: grid; flex: 1; min-height: 0 }
}
