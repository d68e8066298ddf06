# Forecaster Swaps and Sleep

An HTTP service that judges weather forecasters' shift swaps by the sleep that each roster would
allow. SPEC.md says what it's for, and NOTES.md what must always hold.
