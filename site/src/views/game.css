.game { display: grid; grid-template-columns: minmax(0, 1fr) 18.5rem; gap: 1rem; align-items: start }
.board { overflow: hidden; border-radius: 16px; background: var(--print); box-shadow: 0 0 0 1px var(--rule), 0 4px 14px #33261f18 }
aside { display: grid; gap: .8rem }
