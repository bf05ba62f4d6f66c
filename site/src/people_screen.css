/* The buttons go on another line before an address has to. */
.who { flex-basis: min(18rem, 100% - 3.5rem) }
