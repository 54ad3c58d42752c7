/* It's tall enough for most advice, so that what's below it seldom moves. */
.coach { display: flex; align-items: center; min-height: 4.9rem; margin: 0; padding: .5rem .9rem; border-radius: 16px; background: #ffe9a8; font-size: .88rem; line-height: 1.35 }

@media (width < 60rem) { .coach { min-height: 3.9rem; padding: .3rem .7rem; font-size: .8rem } }
