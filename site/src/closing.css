.lessons { display: grid; grid-template-columns: repeat(auto-fit, minmax(min(max(15rem, 40%), 100%), 1fr)); gap: 1.5rem 2.5rem; margin: 1.5rem 0 0; padding: 0; list-style: none; }
.lessons li { margin: 0; padding-top: 0.8rem; border-top: 2px solid var(--gold); }
.lessons p { margin: 0; font-size: 1rem; line-height: 1.5; }
h3 { margin: 0 0 0.4rem; font-size: 1.3rem; line-height: 1.2; }

footer { display: grid; gap: 0.6rem; padding-block: 5rem 4rem; }
footer h3 { margin: 0; font-size: 1.05rem; }
