.notebook { height: 100% }
h2 { margin: 0; font-size: 1.15rem }
.aside { margin: 0 0 0.4rem; font-size: 0.78rem; color: #6b564b }

.heard { list-style: none; margin: 0.2rem 0 0; padding: 0 }
.heard li { margin: 0; padding: 0.3rem 0; border-top: 1px solid #33231d22; line-height: 1.25 }
.heard div { display: flex; justify-content: space-between; font-size: 0.8rem }
.heard q.refusal { color: var(--paper-accent) }
.heard q { display: block; font: italic 0.88rem / 1.15 var(--font-heading); color: #5b463b }
