// Withdrawing a confirmation that was made by mistake.
