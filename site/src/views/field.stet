// A field, with the limits of what it takes.
