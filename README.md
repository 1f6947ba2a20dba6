# Error Budget Keeper

A collector of success and failure counts. It tracks how much unreliability each service can still afford, and how quickly it's using that allowance.
