h2 { margin: 0; font-size: 1.1rem; outline: none }
.name { height: auto; font-weight: 600; text-align: start; white-space: normal }
.own-places :global(:is(td, th).wrap) { min-width: 0 }
.put-away { margin-inline: 0.2rem 0 }
