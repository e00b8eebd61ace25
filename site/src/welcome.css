.welcome {
  display: flex;
  flex-wrap: wrap;
  justify-content: center;
  align-items: center;
  align-content: center;
  gap: 2rem 4rem;
  min-height: 100dvh;
  padding: 2.5rem 1.25rem 17rem;
  background: url(/plains.svg) bottom / 100% 260px no-repeat, linear-gradient(var(--background) 30%, var(--straw));
}
.welcome > :global(.sign-in) { margin: 0 }
.pitch { flex: 0 1 32rem }
h1 { font-size: clamp(2.4rem, 6vw, 3.8rem); line-height: 1.05; color: var(--primary-text) }
.lead { font-size: 1.25rem }
ul { display: grid; gap: 0.7rem; margin: 0; padding: 0; list-style: none }
li { display: flex; gap: 0.75rem; margin: 0 }
li :global(svg) { flex: none; width: 1.35rem; height: 1.35rem; color: var(--grass) }
