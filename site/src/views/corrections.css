form { display: grid; grid-template-columns: minmax(0, 1fr); gap: 0.8rem; max-width: none; margin: 0 }
p { margin: 0 }
input { max-width: 20rem }
.legs { display: grid; grid-template-columns: repeat(auto-fill, minmax(8rem, 1fr)); gap: 0.8rem }
.legs > :global(div) { align-content: space-between }
.legs p { grid-column: 1 / -1 }
.long { max-height: 24rem; margin: -0.25rem; padding: 0.25rem; overflow-y: auto }
