/* A refusal may name a whole crew, and mustn't push the buttons out of sight. */
.alert { max-height: 14rem; overflow-y: auto }
