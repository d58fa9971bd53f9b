/* If the page shrank with the queue, it could scroll or lose its scroll bar, which would move the stage card. */
.lists { min-height: 100vh }
