.reason { margin-inline-start: auto; padding-inline-start: .5rem; color: inherit }
.errand { min-width: 0; overflow-wrap: anywhere; white-space: normal }
:global([role=menuitem]:has(.errand)) { flex-wrap: wrap; row-gap: 0 }
