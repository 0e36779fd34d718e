.fields { display: grid; grid-auto-flow: dense; grid-template-columns: repeat(2, minmax(0, 1fr)); gap: 0.6rem }
p { font-size: 0.8rem; line-height: 1.3 }
.yield { align-self: end }
