.shapes { display: grid; grid-template-columns: repeat(4, minmax(0, 1fr)); gap: 0.15rem }
button { flex-direction: column; gap: 0.1rem; height: auto; padding: 0.3rem 0; font-size: 0.75rem }
svg { width: 2rem; height: 2rem; fill: light-dark(#566b86, #9db1cb) }
