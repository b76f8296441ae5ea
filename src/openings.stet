// Matches the two opening balances.
