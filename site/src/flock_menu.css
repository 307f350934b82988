.reason { margin-inline-start: auto; padding-inline-start: .5rem; color: inherit }
