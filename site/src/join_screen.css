.invitation { width: 100%; max-width: 30rem; margin: 2rem auto; padding: 2rem; text-align: center }
.huddle { display: grid; grid-template-columns: repeat(auto-fit, 4rem); gap: .25rem; justify-content: center }
.invitation .primary { align-self: center; justify-self: center }
.invitation form { text-align: start }
