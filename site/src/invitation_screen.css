.invitation { width: min(34rem, 100%); margin: 2rem auto; padding: 2rem; border-top: 6px solid var(--primary); text-align: center }
