.schedule { display: block; margin: 0 }

/* Many names mustn't push a phone's buttons off the screen. */
.schedule.danger { max-height: 7.5rem; overflow-y: auto }
