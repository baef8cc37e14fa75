.mark-all { display: grid; grid-template-columns: repeat(3, minmax(0, 1fr)); gap: 0.45rem }

button {
  flex-direction: column;
  gap: 0.15rem;
  height: auto;
  min-height: 5rem;
  padding-inline: 0.4rem;
  font-size: 1rem;
  line-height: 1.2;
  white-space: normal;
}

small { color: inherit }
p { grid-column: 1 / -1; margin: 0; overflow-wrap: anywhere }

/* Its line is always there, so that the joints don't move when it's filled. */
.receipt { min-height: 1lh; font-weight: 600 }

@media (max-width: 40rem) {
  b span { display: block }
}
