.points { display: grid; grid-template-columns: repeat(auto-fit, minmax(min(14rem, 100%), 1fr)); gap: 0.6rem 2rem; }
.points strong { display: block; color: var(--foreground); }

.exact { align-self: center; text-align: center; }
.exact code { display: block; padding: 0.3rem; border-radius: 0; background: none; font-size: 0.72rem; overflow-wrap: anywhere; }
.exact code:last-child { border-top: 1.5px solid; }
