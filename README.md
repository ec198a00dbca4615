# One Fair Trial

An HTTP service that links sign-ups belonging to the same customer, gives them one trial between them, and counts only the days on which they use the product.
