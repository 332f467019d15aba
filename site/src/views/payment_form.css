li label { display: flex; flex: 1 }
.name { flex: 1; overflow-wrap: anywhere }
.to-pay { margin: 0; text-align: end }

/* Only the list scrolls, so that the total and Confirm stay in sight. */
@media screen {
  .payment[open], form { display: flex; flex-direction: column }
  form { min-height: 0 }
  .choices { margin: -0.25rem -0.75rem; padding: 0.25rem 0.75rem; overflow-y: auto }
}
