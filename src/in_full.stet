// Finds the slips and cheques that add up with their corrections.
