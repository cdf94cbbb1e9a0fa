.dead { justify-self: start }
