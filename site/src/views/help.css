.help { width: min(54rem, 94vw); max-width: none; border: 1px solid var(--edge); background: var(--panel); color: var(--cream) }
.sections { display: flex; flex-wrap: wrap; gap: 0 2rem; margin-bottom: 1rem; font-size: 0.9rem; line-height: 1.35 }
section { flex: 3 1 20rem }
section + section { flex: 2 1 15rem }
h2 { margin: 0; outline: none; font-size: 1.6rem; font-weight: 400 }
h3 { margin: 0.9rem 0 0.25rem; color: var(--terracotta); font-size: 1rem }
.lean h3 { color: var(--lean) }
p, ol, ul { margin: 0 0 0.3rem }
li { margin: 0 0 0.2rem }
