// Simulates a ground antenna as it follows satellite passes.
