.finding { display: grid; justify-items: start; gap: 0.6rem; margin-bottom: 1rem; }
h3 { margin: 0; font-size: clamp(1.3rem, 3vw, 1.7rem); line-height: 1.2; }
.finding p { margin: 0; }
.on-floors { max-width: 48rem; margin: 0 0 1rem; }
h4 { margin: 0; font: 600 0.95rem / 1.2 var(--font-sans); }

.rates { display: grid; grid-template-columns: repeat(auto-fit, minmax(max(13rem, 30%), 1fr)); gap: 1rem 2rem; }
.rate { padding-top: 0.6rem; border-top: 2px solid var(--tone); }
.figure { margin: 0.2rem 0; color: var(--tone); font: 600 2.8rem / 1.05 var(--font-heading); font-variant-numeric: lining-nums; }
