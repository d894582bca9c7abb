/* It takes two short lines, so that the header needs no more rows. */
.choose { width: 5.4rem; height: auto; padding: 0.15rem 0.3rem; font-size: 0.8rem; line-height: 1.15; white-space: normal }

h2, p { margin: 0 }

/* The buttons stay where they are as a number is typed. */
.note { display: grid; gap: 0.3rem; align-content: start; min-height: 2lh }
